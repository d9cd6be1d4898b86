# mapcheck

Checks sampled instruments for silent notes, accidental doubling, broken loops, overstretched or wrong pitches, and missing recordings. It covers every key, velocity, pedal position and take, and merges neighboring faults into ranges.

    stet build -o tmp/mapcheck
    tmp/mapcheck -i example/recordings.csv example/piano.sfz

prints

    example/piano.sfz: 7 regions, checked on keys C4 to B4 (60-71), velocity 1-127
      hole: keys F#4 to B4 (66-71), velocity 121-127, pedal up, take 2 of 2
      hole in layer main: keys F#4 to B4 (66-71), velocity 121-127, pedal down, take 2 of 2
      overlap: key F4 (65), velocity 1-69
        line 5: piano/D4 soft.wav
        line 6: piano/A4 soft.wav
      missing recording: keys C4 to F4 (60-65), velocity 55-127, take 2 of 2
        line 11: piano/D4 loud 2.wav isn't in the inventory
      bad loop: keys C4 to B4 (60-71), velocity 1-127, pedal down
        line 17: piano/resonance.wav loops to frame 96000, but its last frame is 95999
      overstretched: key F4 (65), velocity 1-69
        line 6: piano/A4 soft.wav reaches 4 semitones below its A4, and the limit is 3
    example/piano.sfz: 6 faults

Name as many maps as you like. The exit code is 0 if there are no faults, 1 if there are, and 2 if something couldn't be checked. It reads only the files that you name, and never the audio.

## The inventory
A CSV file with the columns `file`, `frames` and `pitch`. `file` is the map's `default_path` plus its `sample`. `pitch` is a key, such as 60 or C4, or blank for a noise.

## The maps
Maps are SFZ. A `<region>` inherits from its `<group>`, `<master>` and `<global>`. The `check_` settings are mapcheck's own.

| For | Settings |
|-|-|
| The range that must sound, under `<control>` | `check_lokey` `check_hikey` `check_lovel` `check_hivel`. All of MIDI by default |
| The recording | `sample`, and `default_path` under `<control>` |
| The part that's played | `offset` `end`. A region whose `offset` is beyond its recording is reported as having nothing to play |
| Keys, strength and pedal | `key` `lokey` `hikey` `lovel` `hivel` `locc64` `hicc64` |
| Rotating takes | `seq_length` `seq_position` |
| Layers | `check_layer=NAME`, which is `main` by default. Regions in different layers may sound together |
| Crossfades | `xfin_lovel` `xfin_hivel` `xfout_lovel` `xfout_hivel`, and the same for `key` and `cc64` |
| Release samples | `trigger=release` |
| Pitch | `pitch_keycenter` `pitch_keytrack` `transpose` `tune` |
| The stretch allowed | `check_stretch`, in semitones. Otherwise the option `--max-stretch`, or 3 |
| Loops | `loop_mode` `loop_start` `loop_end`. Frames count from 0, and the end is the last one played |

Settings that can't silence a note or choose a region, such as `pan`, are listed in the report as not checked. src/harmless.stet has them all, with the values that each may have, so `amplitude=50` passes and `amplitude=0` doesn't. Any other setting gets the map refused, with its line. That includes a misspelled one, and those that choose regions by key switch, at random, by legato or by another controller. So do `#include`, `#define` and `<effect>`.

## What's proved, and what's tested
Proved, for any regions that were read from a map that isn't refused:
- The ranges found as holes hold exactly the strikes in the declared range on which no note sounds, at every pedal position and however long the takes rotate.
- Likewise, the ranges found for each other fault hold every strike that has it, and no other.
- Two regions with the same layer and trigger and no fades always overlap where they share a strike. So do a region and its copy wherever they sound, whatever their fades.
- Regions in different layers never overlap, and nor do two where one fades out across the same two or more values as the other fades in, with any second fade on its far side.
- A loop in a listed recording passes exactly if its points are whole frames, it starts before it ends, and it lies within the recording.
- On a region that's mapped at its recorded pitch, moves a semitone a key and is tuned by under 50 cents, a key is overstretched exactly if it plays further from that pitch than the limit.

Only tested: reading the files and inheriting settings, looking recordings up in the inventory, that a region is audible inside its fade, the rules for fades that don't line up, for other tunings and for wrong pitches, how far a layer extends, that ranges are fully merged, which lines are blamed, and printing the report.
