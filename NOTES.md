# Notes

## Rules that must always hold
1. Every silent note in the declared range is reported, at any strength, pedal position and take, and a note that sounds is never called a hole.
2. Every accidental doubling in the declared range is reported.
3. Declared layers and crossfades never count as accidental overlaps.
4. A loop passes only if it starts before it ends and lies wholly within its recording, in whole frames.
5. Every missing recording and every overstretched key is reported.
6. Merging faults into ranges never hides a fault, and never blames a healthy note.
7. A map that the checker can't understand is never called clean.
8. In a map with no faults, every whole layer that has notes is heard on every strike in the declared range.
9. A recording in one folder never stands in for one in another, whatever links lie between.
10. A loop passes only if playing reaches its last frame.
11. In a map with no faults, a note is heard on every declared strike of every articulation, including the one that it loads in, and one that has lost its regions.
12. Regions of different switches never overlap, and never fill each other's holes.
13. A humanized map has every fault reported that it would have without `pitch_random`, `delay_random` and `offset_random`. The one exception is a map whose late starts take it over README.md's limit on unequal rotations. That map is refused, since rule 1 comes first.

In a map with key switches, these hold in each articulation, on its own declared range. They hold wherever `offset_random` starts a note.

## Other rules
These are the rules that neither SPEC.md nor README.md gives.

### Strikes and faults
- The report calls pedal positions 0 to 63 "up", and 64 to 127 "down".
- All rotations on a note start together and advance on every strike, so rotations of 2 and 3 make 6 takes.
- Where either region of a crossfade has both fades, the first has to begin fading in before the second and finish fading out before it, or else there has to be a stretch over which the first only falls and the second only rises.
- Neither a missing recording nor a region with nothing to play is also reported as a hole.
- A region with no `pitch_keycenter` or `key` has its key center at C4. Stretch includes `transpose` and `tune`.

### Loops and late starts
- A loop with no start begins at frame 0, and one with no end runs to `end` or the recording's last frame, whichever comes first. An `end` beyond the recording is no fault. Loop points aren't checked under `no_loop` or `one_shot`.
- The report only blames `offset_random` for a late start if `offset` alone is no fault. It only says that playing doesn't reach a loop if nothing else is wrong with the loop, but says so even if the region also lacks its recording or has nothing to play.

### The report's order
- The kinds of fault come in this order: holes, holes in layers, release holes, overlaps, missing recordings, nothing to play, bad loops, overstretched keys, wrong pitches and switch clashes. Layers come in the order of their first regions in the entire map.
- Within one kind and layer, the ranges that every articulation has come first, then those before any switch, then each switch's from the lowest. A map with a single articulation names no switch in its faults.

### Names of recordings
- File names and drive letters match in their own case only. A backslash counts as a slash, `./` and doubled slashes are ignored, and `..` at the root or the top of a drive stays there. In a map, `//` starts a comment even inside a name.
- A name is absolute if it starts with a slash, or with a letter, a colon and a slash. `default_path` is put before `sample` first, even before an absolute one.
- A link that leads around in a loop, or through more than 40 links, is taken as written. `..` after a folder that's taken as written steps back out of it, and later links are still followed.
- Two rows that differ only in how their accents are encoded are two recordings.
- A built-in sound, such as `sample=*silence`, is a missing recording unless the inventory lists it as it would a file of that map, as in `piano/*silence`.

### Reading the files
- If a map declares its range twice, the later setting holds for the whole map. A second `<control>` keeps the `default_path` of the first, unless it gives its own.
- Under `<control>` or `<curve>`, the three humanizing settings are named as not checked, and no region inherits them.
- The `sw_` settings, and `check_lokey` and `check_hikey` outside `<control>`, count only where a region has or inherits them, or a header that gives `sw_last` and has no regions does. Such a header takes nothing from the headers below it. On a region without `sw_last`, `sw_default` counts, but `sw_label`, `sw_lokey` and `sw_hikey` mean nothing.
- The labels are `sw_label`, `global_label`, `master_label`, `group_label`, `region_label`, `label_ccN` and `label_keyN`. White space in a layer's name is whatever Unicode calls so, which leaves out the zero-width space.
- If `-i` is given twice, only the last inventory is read.

### Refusals
- A region with no sample, a backward range, `hivel=0` or a take beyond its rotation gets the map refused, with its line. So does an `end` that isn't after the `offset`, such as `end=-1`, which mutes a region. A latest start that only `offset_random` makes too late is a fault, and no reason to refuse.
- A value that its setting doesn't allow gets the map refused, even where a later one overrides it. No one setting, such as `volume` or `amplitude`, may turn a region down by more than about 80 dB, and `ampeg_sustain=0` is refused even after a long decay. `offset` and `offset_random` are whole numbers, so `100.0` is allowed, and `1e2` and numbers from 2^63 up aren't.
- A layer whose regions say both `check_whole=yes` and `check_whole=no` gets the map refused, with the line of the first region that disagrees.
- Switches are judged once the entire map has been read, so any other reason to refuse it is given first. If an articulation's keys run backward, the region at fault is the first that gives an end. If regions give both ends, it's the one that gives the second.
- A map or an inventory that isn't UTF-8 is refused, even if only a comment is at fault. So is an inventory that has a row of empty cells.
