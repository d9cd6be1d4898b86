#!/bin/sh
# Checks a piano whose five layers have 5, 7, 11, 13 and 16 takes, so that the same mix only comes
# around after 80,080 strikes. One region is left out. This takes about a second.
set -eu

printf 'file,frames,pitch\na.wav,480000,\n' > grand.csv
awk 'BEGIN {
  print "<control> check_lokey=21 check_hikey=108 <global> sample=a.wav"
  split("5 7 11 13 16", lengths)
  for (layer = 1; layer <= 5; layer++) for (key = 21; key <= 108; key++)
  for (velocity = 0; velocity < 128; velocity += 16) for (take = 1; take <= lengths[layer]; take++) {
    if (layer == 3 && key == 60 && velocity == 96 && take == 7) continue
    printf "<region> check_layer=part%d key=%d lovel=%d hivel=%d", layer, key, velocity, velocity + 15
    printf " seq_length=%d seq_position=%d\n", lengths[layer], take
  }
}' > grand.sfz

code=0
timeout 40 "$PROGRAM" -i grand.csv grand.sfz > out || code=$?
diff - out <<'END'
grand.sfz: 36,607 regions, checked on keys A0 to C8 (21-108), velocity 1-127
  hole in layer part3: key C4 (60), velocity 96-111, take 7 of 11
grand.sfz: 1 fault
END
[ "$code" = 1 ]
