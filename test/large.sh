#!/bin/sh
# Checks a piano of 135,167 regions: 88 keys, 32 strengths, 2 pedal states, 8 takes and 3 microphones,
# with one region left out.
set -eu

awk 'BEGIN {
  print "<control> check_lokey=21 check_hikey=108 <group> seq_length=8" > "grand.sfz"
  print "file,frames,pitch" > "grand.csv"
  for (mic = 1; mic <= 3; mic++) for (key = 21; key <= 108; key++)
  for (velocity = 0; velocity < 128; velocity += 4) for (pedal = 0; pedal < 128; pedal += 64)
  for (take = 1; take <= 8; take++) {
    name = mic "/" key "-" velocity "-" pedal "-" take ".wav"
    if (name == "2/60-100-64-7.wav") continue
    print name ",480000," key > "grand.csv"
    printf "<region> sample=%s check_layer=mic%d key=%d seq_position=%d", name, mic, key, take > "grand.sfz"
    printf " lovel=%d hivel=%d locc64=%d hicc64=%d\n", velocity, velocity + 3, pedal, pedal + 63 > "grand.sfz"
  }
}'

code=0
"$PROGRAM" -i grand.csv grand.sfz > out || code=$?
diff - out <<'END'
grand.sfz: 135,167 regions, checked on keys A0 to C8 (21-108), velocity 1-127
  hole in layer mic2: key C4 (60), velocity 100-103, pedal down, take 7 of 8
grand.sfz: 1 fault
END
[ "$code" = 1 ]
