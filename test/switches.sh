#!/bin/sh
# Checks an orchestra of 135,167 regions: 12 switches, each with 88 keys, 16 strengths, 4 takes and
# 2 microphones, with one region left out. This takes a few seconds.
set -eu

awk 'BEGIN {
  print "<control> check_lokey=21 check_hikey=108 <global> sw_default=0 seq_length=4" > "strings.sfz"
  print "file,frames,pitch" > "strings.csv"
  for (style = 0; style < 12; style++) {
    print "<group> sw_last=" style " sw_label=Style " style > "strings.sfz"
    for (mic = 1; mic <= 2; mic++) for (key = 21; key <= 108; key++)
    for (velocity = 0; velocity < 128; velocity += 8) for (take = 1; take <= 4; take++) {
      name = style "/" mic "/" key "-" velocity "-" take ".wav"
      if (name == "7/2/60-96-3.wav") continue
      print name ",480000," key > "strings.csv"
      printf "<region> sample=%s check_layer=mic%d key=%d seq_position=%d", name, mic, key, take > "strings.sfz"
      printf " lovel=%d hivel=%d\n", velocity, velocity + 7 > "strings.sfz"
    }
  }
}'

code=0
timeout 40 "$PROGRAM" -i strings.csv strings.sfz > out || code=$?
[ "$(grep -c '^  checked with switch .*: keys A0 to C8 (21-108)$' out)" = 12 ]
grep -v '^  checked with switch ' out > faults
diff - faults <<'END'
strings.sfz: 135,167 regions, checked on keys A0 to C8 (21-108), velocity 1-127
  hole in layer mic2: key C4 (60), velocity 96-103, take 3 of 4, switch G-1 (7) Style 7
strings.sfz: 1 fault
END
[ "$code" = 1 ]
