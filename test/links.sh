#!/bin/sh
# On a real disk, a name is found exactly if the system says that it leads to a listed file.
set -eu

mkdir -p studio drive/piano/close drive/samples
ln -s ../drive/piano studio/piano
ln -s "$(pwd)/drive/samples" drive/piano/samples
ln -s piano/samples/.. studio/far
ln -s ../../studio drive/piano/home
touch a.wav studio/a.wav drive/a.wav drive/piano/a.wav drive/piano/close/a.wav drive/samples/a.wav

# The map has a line for each way of up to three steps that leads to a file.
steps='. .. close samples home piano far'
for one in $steps; do for two in $steps; do for three in $steps; do
  name=$one/$two/$three/a.wav
  if [ -f "studio/piano/$name" ]; then echo "$name"; fi
done; done; done > names
awk '{ print "<region> check_layer=" NR " sample=" $0 }' names > studio/piano/map.sfz

for listed in a.wav piano/a.wav piano/../a.wav piano/samples/a.wav far/piano/close/a.wav; do
  printf 'file,frames,pitch\n%s,1000,\n' "$listed" > studio/inv.csv
  while read -r name; do
    [ "studio/piano/$name" -ef "studio/$listed" ] || echo "$name isn't in the inventory"
  done < names > expected

  code=0
  "$PROGRAM" -i studio/inv.csv studio/piano/map.sfz > out || code=$?
  sed -n 's/^    line [0-9]*: //p' out | diff expected -
  [ "$code" = 1 ]
done
