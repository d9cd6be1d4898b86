# mapcheck

mapcheck is a command that checks a studio's sampled instruments before a session depends on them. It finds silent notes, accidental doubling, broken loops, overstretched or wrong pitches, and missing recordings.

A sampled instrument plays different recordings according to the key, how hard it's struck, the pedal, a rotating choice of takes and any key switch. A text file called a *map* says which recording plays when. You give mapcheck your maps and an *inventory* of your recordings. It works out what every playable combination would trigger, and reports the faults, with neighboring ones merged into ranges.

## Checking an instrument
This map, example/piano.sfz, is in the SFZ format. Each `<region>` names a recording, and takes any settings that it lacks from the headers above it. The `<control>` line declares the keys that have to sound.

```
// One octave of a piano, with a few mistakes.
<control> default_path=piano/ check_lokey=c4 check_hikey=b4

<group> hivel=70 xfout_lovel=55 xfout_hivel=70
<region> sample=D4 soft.wav lokey=c4 hikey=f4  pitch_keycenter=d4
<region> sample=A4 soft.wav lokey=f4 hikey=b4  pitch_keycenter=a4

<master> lovel=55 xfin_lovel=55 xfin_hivel=70 seq_length=2
<group> lokey=c4 hikey=f4 pitch_keycenter=d4
<region> sample=D4 loud 1.wav seq_position=1
<region> sample=D4 loud 2.wav seq_position=2
<group> lokey=f#4 hikey=b4 pitch_keycenter=a4
<region> sample=A4 loud 1.wav seq_position=1
<region> sample=A4 loud 2.wav seq_position=2 hivel=120

<master> check_layer=resonance locc64=64 loop_start=4800 loop_end=96000
<region> sample=resonance.wav lokey=c4 hikey=b4
```

The inventory, example/recordings.csv, gives each recording's length in frames, and its pitch if it has one.

```
file,frames,pitch
piano/D4 soft.wav,480000,D4
piano/A4 soft.wav,432000,A4
piano/D4 loud 1.wav,528000,D4
piano/A4 loud 1.wav,504000,A4
piano/A4 loud 2.wav,501000,A4
piano/resonance.wav,96000,
```

From the top of this project, build the command and run it on those two files.

```
stet build -o tmp/mapcheck
tmp/mapcheck -i example/recordings.csv example/piano.sfz
```

The second command prints this report. Each fault has a line that says where it is on the instrument, and below that come any lines of the map that are to blame.

```
example/piano.sfz: 7 regions, checked on keys C4 to B4 (60-71), velocity 1-127
  hole: keys F#4 to B4 (66-71), velocity 121-127, pedal up, take 2 of 2
  hole in layer main: keys F#4 to B4 (66-71), velocity 121-127, pedal down, take 2 of 2
  overlap: key F4 (65), velocity 1-69
    line 5: piano/D4 soft.wav
    line 6: piano/A4 soft.wav
  missing recording: keys C4 to F4 (60-65), velocity 55-127, take 2 of 2
    line 11: piano/D4 loud 2.wav isn't in the inventory
  bad loop: keys C4 to B4 (60-71), velocity 1-127, pedal down
    line 17: piano/resonance.wav loops to frame 96000, but its last frame is 95999
  overstretched: key F4 (65), velocity 1-69
    line 6: piano/A4 soft.wav reaches 4 semitones below its A4, and the limit is 3
example/piano.sfz: 6 faults
```

So `hivel=120` on line 14 leaves the hardest strikes of the upper keys without their second take, and lines 5 and 6 both claim F4.

You can name as many maps as you like. The exit code is 0 if there are no faults, 1 if there are, 2 if something couldn't be checked, and 101 if the report couldn't be written. The command opens only the files that you name, and never the audio, though it may look at any folder to see where it leads.

## What the faults mean
A *strike* is one key, velocity, pedal position and take. A *note* is any region but a release sample. A region is *heard* wherever it's started, even inside a fade, but not at a fade's silent end or beyond it. A *layer* is a group of regions that's meant to sound together with other layers, such as one microphone's recordings.

Holes, overlaps and stretch are only looked for inside the declared range. The other faults count anywhere.

- A **hole** is a strike on which no note is heard.
- A **hole in a layer** is a strike on which only other layers' notes are heard. A *whole* layer, as `main` is by default, has to cover the declared range. Any other only has to cover its own span, which runs from the lowest to the highest key, velocity and pedal position at which its notes are heard in that range. So give the parts of a deliberately sparse layer different names. A layer that has only release samples is never asked for notes.
- A **release hole** is a strike on which none of a layer's release samples is heard, within their own span. That's so whatever else sounds there, and whether or not the layer is whole.
- An **overlap** is a strike on which two notes of one layer are both heard, or two of its release samples, and no crossfade excuses them. Regions in different layers never overlap.
- A **missing recording** is one that isn't found in the inventory, or that has 0 frames.
- A region whose recording isn't missing has **nothing to play** if its *latest start*, which is `offset` plus `offset_random`, is beyond the recording's last frame or isn't before the region's `end`.
- A **bad loop** is any loop that fails these conditions: its points are whole frames, it starts before it ends, it lies within the recording, and its last frame is neither before the latest start nor after `end`. If the recording isn't listed, the loop passes if a long enough one would hold it.
- A key is **overstretched** if a region that's heard on it moves its recording more than half a semitone beyond the limit.
- A region has a **wrong pitch** if its key center isn't the recorded pitch, and `transpose` and `tune` don't make up the difference to the nearest semitone. It's never wrong if `pitch_keytrack` is 0.
- A **switch clash** is a strike on a key switch's own key, on which any region of the articulation is heard.

Stretch and pitch are only checked if the inventory gives the recording a pitch, and with `tune` rounded to whole cents.

For a crossfade to excuse two regions, one has to fade out and the other in on the same axis (key, velocity or pedal), and the strike has to be inside one of their fades. Two regions with identical fades are never excused. These three kinds of crossfade always are:
- On that strike, one is getting quieter and the other louder.
- One only fades out, the other only fades in, and the strike is inside either fade.
- One fades out over just the values that the other fades in over, and there are at least two. The first may also fade in earlier, and the second fade out later. Such a pair overlaps on no strike.

## The inventory
The inventory is a CSV file with the columns `file`, `frames` and `pitch`. A `pitch` is a key, such as 60 or C4, or blank for a noise.

`file` counts from the inventory's folder, and a map's `default_path` plus `sample` from the map's. Absolute names, such as `/library/C4.wav` or `D:\Library\C4.wav`, count from no folder, and `..` steps up one. Names match when they lead to the same place, and two rows that do are refused as listed twice. The working folder makes no difference, and the recordings' folders needn't exist.

Links among a name's folders are followed, in maps and inventories alike, and `..` steps up from where a link leads, even if that drive is unplugged. A folder that doesn't exist or can't be looked into is taken as written, and so is a name with a drive letter. A recording that's itself a link isn't followed. Two rows that meet only through a link count as one if their frames and pitches agree. Rows that would meet even if no link were followed are listed twice, whether or not they agree.

An accented letter can be encoded as one character, or as two, as in a listing from a Mac. Some systems won't load the one for the other, so such a recording is missing. If a row would match with both names and their folders in Unicode's composed form, the report says so:

    line 2: Flügel.wav isn't in the inventory, which has it with its accents encoded differently

## The maps
A `<region>` inherits from its `<group>`, `<master>` and `<global>`. The table has the settings that mapcheck understands. Those that begin with `check_` are its own, and the rest are SFZ's.

| For | Settings |
|-|-|
| The range that must sound, under `<control>` | `check_lokey` `check_hikey` `check_lovel` `check_hivel`. The default is all of MIDI |
| The recording | `sample`, and `default_path` under `<control>` |
| The part that's played | `offset` `end` |
| Humanizing | `pitch_random` from 0 to 50 cents, `delay_random` from 0 to 1 second, and `offset_random` from 0 frames up |
| Keys, strength and pedal | `key` `lokey` `hikey` `lovel` `hivel` `locc64` `hicc64` |
| Rotating takes | `seq_length` `seq_position` |
| Layers | `check_layer=NAME`, which is `main` by default, and can't hold `=` or white space. Regions in different layers may sound together |
| Whether a layer's notes must cover the declared range | `check_whole=yes` or `no`. One region that has it decides for its layer. Otherwise only `main` is whole |
| Key switches | `sw_last` `sw_default` `sw_lokey` `sw_hikey` `sw_label`, and `check_lokey` `check_hikey` on a region with `sw_last` |
| Crossfades | `xfin_lovel` `xfin_hivel` `xfout_lovel` `xfout_hivel`, and the same for `key` and `cc64` |
| Release samples | `trigger=release` |
| Pitch | `pitch_keycenter` `pitch_keytrack` `transpose` `tune` |
| The stretch allowed | `check_stretch`, in semitones. Without it, the limit is the option `--max-stretch`, or else 3 |
| Loops | `loop_mode` `loop_start` `loop_end`. Frames count from 0, and the end is the last one played. It has to lie from `offset` to `end` |

Settings that can't silence a note or choose a region, such as `pan`, are listed in the report as not checked. src/harmless.stet has them all, with the values that each may have, so `amplitude=50` passes and `amplitude=0` doesn't. A `<curve>`'s number and points aren't checked either. Any other setting gets the map refused, with its line. That includes a misspelled one, any other `sw_` setting, and those that choose regions at random, by legato or by another controller. So do `#include`, `#define` and `<effect>`.

A mistyped setting can run into the value before it. So a map is refused if a layer's name holds `=` or any white space, as in `check_layer=main hivel 60` or `check_layer=close mic`, or if any label holds `=`. That's so even where a later setting overrides it. Labels may have spaces.

A player takes any loop point that a map leaves out from the audio, which is never read. So if any region loops, by its mode or by giving a point, and lacks `loop_start` or `loop_end`, the report says so. That's no fault, and regions under `no_loop` or `one_shot` don't count.

      not checked: pan, volume, stored loop points

## Humanizing
`pitch_random`, `delay_random` and `offset_random` are accepted wherever `amp_random` is, and are listed as not checked, even at 0. Pitches and stretch are judged without `pitch_random`. `lorand` and `hirand` choose between regions, and are refused.

One thing is checked all the same, since a large `offset_random` can silence a note. A region is judged by its latest start, so the setting can leave it with nothing to play, or with a bad loop.

      nothing to play: key D2 (38), velocity 1-127
        line 2: snare.wav can start at frame 40000 with offset_random, but its last frame is 29999

## Key switches
Each key that a region's `sw_last` names is a switch, and chooses an *articulation*, which is a way of playing, such as bowed or plucked. That region plays only there, and a region without `sw_last` plays in all. A switch's label is the first nonempty `sw_label` among its regions. One region's `sw_default` decides where the map loads. Unless that's a switch, the map has one more articulation, *before any switch*.

A `<global>`, `<master>` or `<group>` that itself gives `sw_last`, and has no region under it, counts as a region there would for switches, labels, `sw_default`, declared keys and the refusals below, with its own line. So a switch that has lost its regions is still checked. Such a header plays nothing, belongs to no layer, and isn't counted among the regions.

Every check is made in each articulation separately, and a whole layer that has notes anywhere, even outside the declared range, is asked for in all of them. One region's `check_lokey` or `check_hikey` decides that end of its articulation's declared range, and otherwise `<control>` does. A switch's key is a clash wherever it sounds, and a hole if it's silent inside the declared range, so keep switches out of that range.

    violin.sfz: 3 regions, checked on keys C4 to D#4 (60-63), velocity 1-127
      checked with switch C1 (24) Arco: keys C4 to D#4 (60-63)
      checked with switch C#1 (25) Pizz: keys C4 to D#4 (60-63)
      hole: key D#4 (63), velocity 1-127
      hole: key C4 (60), velocity 1-127, switch C1 (24) Arco
      hole: key D4 (62), velocity 1-127, take 2 of 2, switch C#1 (25) Pizz
    violin.sfz: 3 faults

A range that's identical in every articulation is printed and counted once, with the lines blamed in any. Any other is printed and counted for each articulation that has it.

A map is refused, with the line of the first region at fault, in these cases:
- A `sw_last` is outside its region's `sw_lokey` to `sw_hikey`, which default to 0 and 127.
- Regions disagree on `sw_default`, or within one articulation on `check_lokey` or `check_hikey`.
- A region without `sw_last` has `check_lokey` or `check_hikey`.
- An articulation's declared keys run backward.

## Limits
- **A misspelled layer's name is still a new layer.** So `check_layer=mian` hides an overlap with `main`. And since labels may have spaces, `group_label=soft hivel 60` is just a label.
- **Only layers' names and labels are refused for a swallowed typo.** So `loop_end=900 hivel 60` passes under `no_loop` or `one_shot`, where loop points aren't checked. So does such a typo in a loop point, `sample` or `default_path` that no region ends up using.
- **A comment mark inside a label starts a comment.** So `sw_label=mp//mf hivel=60` loses its `hivel`, and `group_label=soft/*loud` hides everything up to the next `*/`.
- **Unused recordings aren't mentioned.** A map that has lost an entire layer can pass, though the inventory lists that layer's recordings.
- **A `transpose` or `tune` that looks deliberate passes.** So `key=60 transpose=2` gives no fault, though the key plays another note.
- **A declared crossfade needn't line up.** A fade-out over 64-127 and a fade-in over 1-64 excuse every strike, though one region is always at full strength. A fade also counts if it has no width, or lies outside its region's range.
- **Quiet settings aren't added together.** Each is judged alone, so `volume=-80 group_volume=-80` passes, and so does `fil_type=lpf_6p cutoff=100` on the top keys.
- **`off_by` is ignored.** If a player lets two layers of one strike cut each other off, that isn't reported.
- **A linked file counts from its real folder.** If harp/map.sfz is a symbolic link to piano/map.sfz, it's checked against the piano's recordings, though a player might look in harp/. Copy such a map instead.
- **A piped file needs absolute names.** It counts from the folder in its own name, such as /dev for /dev/stdin.
- **Some large maps are slow.** Maps of 135,000 regions usually take a few seconds. With a thousand layers, or with regions that all lack their keys, they take about half a minute. Crossfades on both velocity and pedal take that long too, or nearly two minutes if each layer has its own fade points.
- **Regions without `sw_last` are checked again in each articulation.** 135,000 regions take about 2 seconds when they're spread over twelve switches, and about 16 when all twelve share them.
- **Faults in unequal rotations are listed by combined take, which can be slow or refused.** Losing take 3 of five layers with 5, 7, 11, 13 and 16 takes gives 22,410 ranges, and takes over a minute on a whole piano. Such faults can print gigabytes. A map is refused if one kind of fault on one note depends on rotations that need over a million strikes to repeat together, as when lengths of 97, 98, 99 and 100 each lack a take.

## What's proved, and what's tested
A proved rule holds for every input, while a tested one has only been tried on some.

### What's proved
The proofs start from the regions, the headers that have lost theirs, the declared range and the inventory as they were read. They hold for any map that isn't refused, in each of its articulations. A *loop* here is one that the map sets, since any loop that's stored in the audio is never read.

- **Each fault is found just as "What the faults mean" describes it.** For each kind of fault, the ranges that are found hold every strike that has it, and no other, at every pedal position and however long the takes rotate. Each range is counted, and its line is printed. Looking a recording's name up, and crossfades other than the three kinds above, are only tested.
- **The verdict is right.** A map ends in "no faults", with code 0, exactly if no strike has any of those faults. Otherwise its code is 1.
- **Every map is tried** once the inventory is read. One that can't be checked gets code 2, and the command exits with the highest code.
- **A map with no faults plays.** A note is heard on every strike in the declared range, and so is every whole layer that has notes. Every region's recording is listed and has frames to play, and every loop lies within its recording and is played to its last frame, wherever `offset_random` starts a note.
- **Every switch's articulation is checked.** So is the one before any switch, unless the map loads in a switch. Each is checked on the keys that its regions, or a header without any, declare, or else on `<control>`'s. No region is left out.
- **No switch silences a map with no faults.** A note is heard on every declared strike as the map loads, and after any switch, even one that has lost its regions. Only a key that the `sw_last` of a region or of such a header names counts as a switch, whatever `sw_lokey` and `sw_hikey` say. Finding those headers is only tested.
- **Switches are kept apart.** Regions of different switches never overlap, and a declared strike on which only other switches' regions are heard is a hole. A range is only reported for all articulations if every one has it.
- **Adding `offset_random` hides no fault,** unless the faults that it adds get the map refused, under the limit on unequal rotations. That `pitch_random` and `delay_random` hide none is only tested.
- **Recordings in two different folders are never taken for one,** once their folders are found. Finding the folder that a name leads to, through any links, is only tested.
- **Only the files on the command line are read,** and none is changed.

### What's only tested
The tests run the command on maps that are drawn at random, and compare what it prints with a slow model that tries every strike. These things are tested that way, and aren't proved:
- The files are read properly, settings are inherited, and the headers that have lost their regions are found.
- A valid map isn't refused.
- Stored loop points are named as not checked.
- Crossfades other than the three kinds above, in which a region fades both in and out on one axis, are judged properly.
- The switches have the right labels and lines, and a range that every articulation has is printed just once.
- Ranges are fully merged, name no strike twice, blame the right lines, and are printed in the right words and numbers.

Studios of several folders are drawn at random too, with links and without. They test finding a file's folder, where a name leads, looking it up in the inventory, and whether accents are to blame.

Only examples test that a map or an inventory that can't be understood is refused, and that the working folder makes no difference. The same goes for rows that meet through a link and agree, folders that can't be looked into, and the command line.

### What's neither
Nothing checks that the settings in src/harmless.stet are harmless, or that a player treats a map as the checker does. Both rest on our reading of SFZ.

A few facts that the report needs, such as that a region which is blamed for a loop has one, or that backward keys were refused, are checked as it runs. If one failed, the command would stop with code 101.
