# Notes

## Open questions
- **Is a link to a folder that's missing followed?** The ticket takes a folder that doesn't exist as written. If that meant such a link too, `samples/../a.wav` would pass on the wrong folder's row whenever the drive was unplugged, against rule 9. So the link is followed, and it's the missing folder that's taken as written.
- **Should other values that swallow a typo be refused too?** The ticket refuses just layers' names and labels. So `loop_end=900 hivel 60` still passes under `no_loop` or `one_shot`, where loop points aren't checked, and so does such a loop point, `sample` or `default_path` that no region ends up using.

## Rules that must always hold
1. Every silent note in the declared range is reported, at any strength, pedal position and take, and a note that sounds is never called a hole.
2. Every accidental doubling in the declared range is reported.
3. Declared layers and crossfades never count as accidental overlaps.
4. A loop passes only if it starts before it ends and lies wholly within its recording, in whole frames.
5. Every missing recording and every overstretched key is reported.
6. Merging faults into ranges never hides a fault, and never blames a healthy note.
7. A map that the checker can't understand is never called clean.
8. In a map with no faults, every whole layer that has notes is heard on every strike in the declared range.
9. A recording in one folder never stands in for one in another, whatever links lie between.
10. A loop passes only if playing reaches its last frame.
11. In a map with no faults, a note is heard on every declared strike of every articulation, including the one that it loads in, and one that has lost its regions.
12. Regions of different switches never overlap, and never fill each other's holes.
13. A humanized map has every fault reported that it would have without `pitch_random`, `delay_random` and `offset_random`.

In a map with key switches, these hold in each articulation, on its own declared range. They hold wherever `offset_random` starts a note.

## Other rules
- All 128 pedal positions are checked. The report calls 0 to 63 "up" and 64 to 127 "down".
- All rotations on a note start together and advance on every strike, so rotations of 2 and 3 make 6 takes.
- A fade is silent at its outer end, so two fades that only touch there leave a hole.
- A crossfade needs one region fading out and another fading in on the same axis, and excuses just the strikes inside either fade. Where either has both fades, the first has to begin fading in before the second and finish fading out before it, or else there has to be a stretch over which the first only falls and the second only rises.
- A whole layer is asked for notes in every articulation if it has any region that isn't a release sample, even one that belongs to another switch or is never heard in the declared range.
- A layer that isn't whole has to be complete between its own lowest and highest key, velocity and pedal position in each articulation, on every take. Give the parts of a deliberately sparse layer different names.
- A release sample fills no hole, and can only double another release sample.
- Release holes are listed after the holes in every layer, and before overlaps. Switch clashes come last. Layers come in the order of their first regions in the entire map.
- Within one kind and layer, the ranges that every articulation has come first, then those before any switch, then each switch's from the lowest. A map with a single articulation names no switch in its faults.
- A switch clash is looked for on every switch's key in every articulation, even before any switch. Clashes on neighboring switches merge, and a region that has faded out doesn't clash.
- Holes, overlaps and stretch are checked inside the declared range. Missing recordings, offsets, loops and wrong pitches are checked in every region.
- A recording of 0 frames counts as missing. Neither a missing recording nor a region with nothing to play is also reported as a hole.
- File names and drive letters match in their own case only. A backslash counts as a slash, `./` and doubled slashes are ignored, and `..` at the root or the top of a drive stays there. In a map, `//` starts a comment even inside a name.
- A name is absolute if it starts with a slash, or with a letter, a colon and a slash. `default_path` is put before `sample` first, even before an absolute one.
- A link that leads around in a loop, or through more than 40 links, is taken as written. `..` after a folder that's taken as written steps back out of it, and later links are still followed.
- Two rows that lead to one place, and would even if no link in their names were followed, are listed twice whether or not they agree.
- Two rows that differ only in how their accents are encoded are two recordings.
- A built-in sound, such as `sample=*silence`, is a missing recording unless the inventory lists it as it would a file of that map, as in `piano/*silence`.
- Stretch includes `transpose` and `tune`, and is rounded to the nearest semitone.
- Pitches and stretch are judged without `pitch_random`.
- A pitch is wrong if the region's key center, which is C4 by default, isn't the inventory's pitch, unless `transpose` and `tune` make up the difference or `pitch_keytrack` is 0.
- A loop with no start begins at frame 0, and one with no end runs to `end` or the recording's last frame, whichever comes first. An `end` beyond the recording is no fault. Loop points aren't checked under `no_loop` or `one_shot`.
- A loop is only said to be unreached if nothing else is wrong with the loop. That's said even if its region also lacks its recording, or has nothing to play.
- A region with no sample, a backward range, `hivel=0` or a take beyond its rotation gets the map refused, with its line. So does an `end` that isn't after the `offset`, such as `end=-1`, which mutes a region.
- A region's latest start is `offset` plus `offset_random`. It has nothing to play if that's beyond its recording or isn't before its `end`, and its loop is unreached if that's after the loop's last frame. None of those gets the map refused. If `offset` alone is at fault, the report gives just that.
- Those faults count toward README.md's limit on unequal rotations, as any others do. A map that they take over it is refused, and there rule 1 outranks rule 13.
- `pitch_random` is from 0 to 50, `delay_random` from 0 to 1, and `offset_random` a whole number from 0 up. Any other value gets the map refused, even where a later one overrides it. `offset_random` is read as `offset` is, so `100.0` is whole, and `1e2` and numbers from 2^63 up are refused.
- Under `<control>` or `<curve>`, those three are named as not checked, and no region inherits them.
- The labels are `sw_label`, `global_label`, `master_label`, `group_label`, `region_label`, `label_ccN` and `label_keyN`. White space in a layer's name is whatever Unicode calls so, which leaves out the zero-width space.
- A `check_whole` other than `yes` or `no` gets the map refused. So does a layer whose regions say both, with the line of the first region that disagrees.
- The `sw_` settings, and `check_lokey` and `check_hikey` outside `<control>`, count only where a region has or inherits them, or a header that gives `sw_last` and has no regions does. Such a header takes nothing from the headers below it, and its key can have a switch clash. On a region without `sw_last`, `sw_default` counts, but `sw_label`, `sw_lokey` and `sw_hikey` mean nothing.
- Switches are judged once the entire map has been read, so any other reason to refuse it is given first.
- If an articulation's keys run backward, the region at fault is the first that gives an end. If regions give both ends, it's the one that gives the second.
- A map is refused if one setting, such as `volume` or `amplitude`, turns a region down by more than about 80 dB, even where a later one overrides it. `ampeg_sustain=0` is refused even after a long decay.
- An inventory that has a row of empty cells is refused. If `-i` is given twice, only the last is read.
- A map or an inventory that isn't UTF-8 is refused, even if only a comment is at fault.
- If a map declares its range twice, the later setting holds for the whole map. A second `<control>` keeps the `default_path` of the first, unless it gives its own.
