#!/bin/sh
# Checks a map against a million rows, in 3,000 folders behind a link. This takes a few seconds.
set -eu

mkdir studio drive
ln -s ../drive studio/library
awk 'BEGIN { for (n = 0; n < 3000; n++) print "drive/" n "/close" }' | xargs mkdir -p
awk 'BEGIN {
  print "file,frames,pitch"
  for (n = 0; n < 1000000; n++) print "library/" n % 3000 "/close/" n ".wav,1000,"
}' > studio/inv.csv
cat > drive/7/map.sfz <<'END'
<control> check_lokey=60 check_hikey=61
<region> key=60 sample=close/996007.wav
<region> key=61 sample=close/996008.wav
END

code=0
timeout 40 "$PROGRAM" -i studio/inv.csv drive/7/map.sfz > out || code=$?
diff - out <<'END'
drive/7/map.sfz: 2 regions, checked on keys C4 to C#4 (60-61), velocity 1-127
  missing recording: key C#4 (61), velocity 1-127
    line 3: close/996008.wav isn't in the inventory
drive/7/map.sfz: 1 fault
END
[ "$code" = 1 ]
