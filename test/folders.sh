#!/bin/sh
# The piano has its recording and the harp hasn't, from any working folder and by any path.
set -eu

top=$(pwd -P)
mkdir -p studio/piano studio/harp
ln -s studio shortcut
ln -s studio/piano/map.sfz favorite.sfz
printf 'file,frames,pitch\nC4.wav,1000,\npiano/C4.wav,1000,\n' > studio/list.csv
echo '<region> sample=C4.wav' | tee studio/piano/map.sfz > studio/harp/map.sfz

# Takes the working folder, and then the paths of the inventory, the piano and the harp.
check_from() {
  code=0
  (cd "$1" && "$PROGRAM" -i "$2" "$3" "$4") > out 2>&1 || code=$?
  diff - out <<END
$3: 1 region, checked on keys C-1 to G9 (0-127), velocity 1-127
$3: no faults
$4: 1 region, checked on keys C-1 to G9 (0-127), velocity 1-127
  missing recording: keys C-1 to G9 (0-127), velocity 1-127
    line 1: C4.wav isn't in the inventory
$4: 1 fault
END
  [ "$code" = 1 ]
}

check_from studio list.csv piano/map.sfz harp/map.sfz
check_from studio/piano ../list.csv map.sfz ../harp/map.sfz
check_from studio/harp "$top/studio/list.csv" ../piano/map.sfz ./map.sfz
check_from . studio/list.csv "$top/studio/piano/map.sfz" "$top/studio/harp/map.sfz"

# A link leads to the same files.
check_from shortcut "$top/shortcut/list.csv" piano/map.sfz harp/map.sfz
check_from . studio/list.csv favorite.sfz shortcut/harp/map.sfz

# An inventory may come through a pipe.
printf 'file,frames,pitch\n"%s",1000,\n' "$top/studio/piano/C4.wav" |
  check_from studio /dev/stdin piano/map.sfz harp/map.sfz
