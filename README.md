# mapcheck

Checks sampled instruments for silent notes, accidental doubling, broken loops, overstretched or wrong pitches, and missing recordings. It covers every key, velocity, pedal position, take and key switch, and merges neighboring faults into ranges.

    stet build -o tmp/mapcheck
    tmp/mapcheck -i example/recordings.csv example/piano.sfz

prints

    example/piano.sfz: 7 regions, checked on keys C4 to B4 (60-71), velocity 1-127
      hole: keys F#4 to B4 (66-71), velocity 121-127, pedal up, take 2 of 2
      hole in layer main: keys F#4 to B4 (66-71), velocity 121-127, pedal down, take 2 of 2
      overlap: key F4 (65), velocity 1-69
        line 5: piano/D4 soft.wav
        line 6: piano/A4 soft.wav
      missing recording: keys C4 to F4 (60-65), velocity 55-127, take 2 of 2
        line 11: piano/D4 loud 2.wav isn't in the inventory
      bad loop: keys C4 to B4 (60-71), velocity 1-127, pedal down
        line 17: piano/resonance.wav loops to frame 96000, but its last frame is 95999
      overstretched: key F4 (65), velocity 1-69
        line 6: piano/A4 soft.wav reaches 4 semitones below its A4, and the limit is 3
    example/piano.sfz: 6 faults

Name as many maps as you like. The exit code is 0 if there are no faults, 1 if there are, 2 if something couldn't be checked, and 101 if the report couldn't be written. It opens only the files that you name, and never the audio, though it may look at any folder to see where it leads.

## The inventory
A CSV file with the columns `file`, `frames` and `pitch`. `pitch` is a key, such as 60 or C4, or blank for a noise.

`file` counts from the inventory's folder, and a map's `default_path` plus `sample` from the map's. Absolute names, such as `/library/C4.wav` or `D:\Library\C4.wav`, count from no folder, and `..` steps up one. Names match when they lead to the same place, and two rows that do are refused as listed twice. The working folder makes no difference, and the recordings' folders needn't exist.

Links among a name's folders are followed, in maps and inventories alike, and `..` steps up from where a link leads, even if that drive is unplugged. A folder that doesn't exist or can't be looked into is taken as written, and so is a name with a drive letter. A recording that's itself a link isn't followed. Two rows that meet only through a link count as one if their frames and pitches agree. Rows that would meet even if no link were followed are listed twice, whether or not they agree.

An accented letter can be encoded as one character, or as two, as in a listing from a Mac. Some systems won't load the one for the other, so such a recording is missing. If a row would match with both names and their folders in Unicode's composed form, the report says so:

    line 2: Flügel.wav isn't in the inventory, which has it with its accents encoded differently

## The maps
Maps are SFZ. A `<region>` inherits from its `<group>`, `<master>` and `<global>`. The `check_` settings are mapcheck's own.

| For | Settings |
|-|-|
| The range that must sound, under `<control>` | `check_lokey` `check_hikey` `check_lovel` `check_hivel`. All of MIDI by default |
| The recording | `sample`, and `default_path` under `<control>` |
| The part that's played | `offset` `end`. A region whose `offset` is beyond its recording is reported as having nothing to play |
| Humanizing | `pitch_random` from 0 to 50 cents, `delay_random` from 0 to 1 second, and `offset_random` from 0 frames up |
| Keys, strength and pedal | `key` `lokey` `hikey` `lovel` `hivel` `locc64` `hicc64` |
| Rotating takes | `seq_length` `seq_position` |
| Layers | `check_layer=NAME`, which is `main` by default, and can't hold `=` or white space. Regions in different layers may sound together |
| Whether a layer's notes must cover the declared range | `check_whole=yes` or `no`. One region that has it decides for its layer. Otherwise only `main` is whole |
| Key switches | `sw_last` `sw_default` `sw_lokey` `sw_hikey` `sw_label`, and `check_lokey` `check_hikey` on a region with `sw_last` |
| Crossfades | `xfin_lovel` `xfin_hivel` `xfout_lovel` `xfout_hivel`, and the same for `key` and `cc64` |
| Release samples | `trigger=release` |
| Pitch | `pitch_keycenter` `pitch_keytrack` `transpose` `tune` |
| The stretch allowed | `check_stretch`, in semitones. Otherwise the option `--max-stretch`, or 3 |
| Loops | `loop_mode` `loop_start` `loop_end`. Frames count from 0, and the end is the last one played. It has to lie from `offset` to `end` |

Settings that can't silence a note or choose a region, such as `pan`, are listed in the report as not checked. src/harmless.stet has them all, with the values that each may have, so `amplitude=50` passes and `amplitude=0` doesn't. A `<curve>`'s number and points aren't checked either. Any other setting gets the map refused, with its line. That includes a misspelled one, any other `sw_` setting, and those that choose regions at random, by legato or by another controller. So do `#include`, `#define` and `<effect>`.

A mistyped setting can run into the value before it. So a map is refused if a layer's name holds `=` or any white space, as in `check_layer=main hivel 60` or `check_layer=close mic`, or if any label holds `=`. That's so even where a later setting overrides it. Labels may have spaces.

A player takes any loop point that a map leaves out from the audio, which is never read. So if any region loops, by its mode or by giving a point, and lacks `loop_start` or `loop_end`, the report says so. That's no fault, and regions under `no_loop` or `one_shot` don't count.

      not checked: pan, volume, stored loop points

## Humanizing
`pitch_random`, `delay_random` and `offset_random` are accepted wherever `amp_random` is, and are listed as not checked, even at 0. Pitches and stretch are judged without `pitch_random`. `lorand` and `hirand` choose between regions, and are refused.

One thing is checked all the same, since a large `offset_random` can silence a note. A region's *latest start* is `offset` plus `offset_random`. It has nothing to play if that's beyond its recording or isn't before its `end`, and a bad loop if that's after the loop's last frame.

      nothing to play: key D2 (38), velocity 1-127
        line 2: snare.wav can start at frame 40000 with offset_random, but its last frame is 29999

## Key switches
Each key that a region's `sw_last` names is a switch, and chooses an articulation. That region plays only there, and a region without `sw_last` plays in all. A switch's label is the first nonempty `sw_label` among its regions. One region's `sw_default` decides where the map loads. Unless that's a switch, the map has one more articulation, *before any switch*.

A `<global>`, `<master>` or `<group>` that itself gives `sw_last`, and has no region under it, counts as a region there would for switches, labels, `sw_default`, declared keys and the refusals below, with its own line. So a switch that has lost its regions is still checked. Such a header plays nothing, belongs to no layer, and isn't counted among the regions.

Every check is made in each articulation separately, and a whole layer that has notes anywhere, even outside the declared range, is asked for in all of them. One region's `check_lokey` or `check_hikey` decides that end of its articulation's declared range, and otherwise `<control>` does. A `switch clash` is a strike on a switch's key on which any region is heard, even outside the declared range. A silent switch inside that range is a hole, so keep switches out of it.

    violin.sfz: 3 regions, checked on keys C4 to D#4 (60-63), velocity 1-127
      checked with switch C1 (24) Arco: keys C4 to D#4 (60-63)
      checked with switch C#1 (25) Pizz: keys C4 to D#4 (60-63)
      hole: key D#4 (63), velocity 1-127
      hole: key C4 (60), velocity 1-127, switch C1 (24) Arco
      hole: key D4 (62), velocity 1-127, take 2 of 2, switch C#1 (25) Pizz
    violin.sfz: 3 faults

A range that's identical in every articulation is printed and counted once, with the lines blamed in any. Any other is printed and counted for each articulation that has it.

A map is refused, with the line of the first region at fault, for:
- a `sw_last` outside its region's `sw_lokey` to `sw_hikey`, which default to 0 and 127
- regions that disagree on `sw_default`, or within one articulation on `check_lokey` or `check_hikey`
- `check_lokey` or `check_hikey` on a region without `sw_last`
- an articulation whose declared keys run backward

## Limits
- **A misspelled layer's name is still a new layer.** So `check_layer=mian` hides an overlap with `main`. And since labels may have spaces, `group_label=soft hivel 60` is just a label.
- **Only layers' names and labels are refused for a swallowed typo.** So `loop_end=900 hivel 60` passes under `no_loop` or `one_shot`, where loop points aren't checked. So does such a typo in a loop point, `sample` or `default_path` that no region ends up using.
- **A declared crossfade needn't line up.** A fade-out over 64-127 and a fade-in over 1-64 excuse every strike, though one region is always at full strength. A fade also counts if it has no width, or lies outside its region's range.
- **Quiet settings aren't added together.** Each is judged alone, so `volume=-80 group_volume=-80` passes, and so does `fil_type=lpf_6p cutoff=100` on the top keys.
- **`off_by` is ignored.** If a player lets two layers of one strike cut each other off, that isn't reported.
- **A linked file counts from its real folder.** If harp/map.sfz is a symbolic link to piano/map.sfz, it's checked against the piano's recordings, though a player might look in harp/. Copy such a map instead.
- **A piped file needs absolute names.** It counts from the folder in its own name, such as /dev for /dev/stdin.
- **Regions without `sw_last` are checked again in each articulation.** 135,000 regions take about 2 seconds when they're spread over twelve switches, and about 16 when all twelve share them.
- **Faults in unequal rotations are listed by combined take, which can be slow or refused.** Losing take 3 of five layers with 5, 7, 11, 13 and 16 takes gives 22,410 ranges, and takes over a minute on a whole piano. A map is refused if one kind of fault on one note depends on rotations that need over a million strikes to repeat together, as when lengths of 97, 98, 99 and 100 each lack a take.

## What's proved, and what's tested
The proofs start from the regions, the headers that have lost theirs, the declared range and the inventory as they were read, and hold for any map that isn't refused, in each of its articulations. A *strike* is one key, velocity, pedal position and take. A *note* is any region but a release sample. A *loop* is one that the map sets, since any loop that's stored in the audio is never read.

**The verdict**
- A map ends in "no faults", with code 0, exactly if no strike has any of the faults below. Otherwise its code is 1.
- Once the inventory is read, every map that's named is tried. One that can't be checked gets code 2, and the command exits with the highest code.
- In a map with no faults, a note is heard on every strike in the declared range, and so is every whole layer that has notes. Every region's recording is listed and has frames to play, and every loop lies within its recording and is played to its last frame, wherever `offset_random` starts a note.
- For each kind of fault, the ranges that are found hold every strike that has it, and no other, at every pedal position and however long the takes rotate. Each range is counted, and its line is printed.

**Files**
- Only the files on the command line are read, and none is changed.

**Key switches**
- Every switch's articulation is checked. So is the one before any switch, unless the map loads in a switch. Each is checked on the keys that its regions, or a header without any, declare, or else on `<control>`'s. No region is left out.
- In a map with no faults, a note is heard on every declared strike as the map loads, and after any switch, even one that has lost its regions. Only a key that the `sw_last` of a region or of such a header names counts as a switch, whatever `sw_lokey` and `sw_hikey` say. Finding those headers is only tested.
- Regions of different switches never overlap, and a declared strike on which only other switches' regions are heard is a hole.
- A range is only reported for all articulations if every one has it.

**Humanizing**
- Adding `offset_random` hides no fault, unless the faults that it adds get the map refused, under the limit on unequal rotations. That `pitch_random` and `delay_random` hide none is only tested.

**What counts as a fault**

Holes, overlaps and stretch are only looked for inside the declared range. The other faults count anywhere.
- A hole is a strike on which no note is heard. A region is heard wherever it's started, even inside a fade, but not at a fade's silent end or beyond it.
- A layer has a hole where only other layers' notes are heard. A whole layer has to cover the declared range. Any other only has to cover its own span: from the lowest to the highest key, velocity and pedal position at which its notes are heard in that range. So give the parts of a deliberately sparse layer different names. A layer that has only release samples is never asked for notes.
- A layer has a release hole where none of its release samples is heard, within their own span. That's so whatever else sounds there, and whether or not the layer is whole.
- Two notes of one layer overlap wherever both are heard, and so do two of its release samples. Only a crossfade can excuse them: one has to fade out and the other in on the same axis (key, velocity or pedal), and the strike has to be inside one of their fades. Two regions with identical fades are never excused.
- Regions in different layers never overlap. Nor do two that crossfade along an axis in one of these ways:
  - On that strike, one is getting quieter and the other louder.
  - One only fades out, the other only fades in, and the strike is inside either fade.
  - One fades out over just the values that the other fades in over, and there are at least two. The first may also fade in earlier, and the second fade out later. Such a pair overlaps on no strike.
- A switch clash is a strike on a switch's key, on which any region of the articulation is heard.
- A recording is missing exactly if it isn't found in the inventory, or has 0 frames. Otherwise a region has nothing to play exactly if its latest start is beyond the recording's last frame, or isn't before its `end`.
- Once their folders are found, recordings in two different folders are never taken for one. Finding the folder that a name leads to, through any links, is only tested.
- A loop passes exactly if its points are whole frames, it starts before it ends, it lies within the recording, and its last frame is neither before the latest start nor after `end`. If the recording isn't listed, it passes if a long enough one would hold it.
- Stretch and pitch are only checked if the inventory gives the recording a pitch, and with `tune` rounded to whole cents.
  - A key is overstretched exactly if a region that's heard on it moves its recording more than half a semitone beyond the limit.
  - A pitch is wrong exactly if the key center isn't the recorded pitch, and `transpose` and `tune` don't make up the difference to the nearest semitone. It's never wrong if `pitch_keytrack` is 0.

**Only tested,** by running the command on drawn maps and comparing what it prints with a model that tries every strike:
- reading the files, inheriting settings, and finding the headers that have lost their regions
- that a valid map isn't refused
- that stored loop points are named as not checked
- crossfades other than the three above, in which a region fades both in and out on one axis
- the switches' labels and lines, and that a range which every articulation has is printed just once
- that ranges are fully merged and name no strike twice, which lines are blamed, and the words and numbers that a range is printed in

**Only tested on drawn studios** of several folders, with links and without: finding a file's folder, where a name leads, looking it up in the inventory, and whether accents are to blame.

**Only tested by examples:** that a map or an inventory that can't be understood is refused, that the working folder makes no difference, rows that meet through a link and agree, folders that can't be looked into, and the command line.

**Neither:** that the settings in src/harmless.stet are harmless, and that a player treats a map as the checker does. Both rest on our reading of SFZ.

A few facts that the report needs, such as that a region which is blamed for a loop has one, or that backward keys were refused, are checked as it runs. If one failed, the command would stop with code 101.
