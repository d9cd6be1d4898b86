# Reviews

## 2027-01-08, at 7b19670
**No bug was found.**

### What was tried
- 3,000 random maps with layers, fades, takes, release samples, switches, loops, tuning and humanizing, against a new strike-by-strike checker that isn't committed. The faults, the lines blamed and the exit codes all agreed, and no strike was named twice.
- The edges of the humanizing settings, frame numbers up to 2^63, odd numbers and key names, and labels and file names that resemble settings.
- Inventories with a byte-order mark, CR LF, quotes, repeated columns or a row cut short.
- Links, pipes, folders whose names aren't UTF-8, a map named twice, bad maps among good ones, a full disk, and a report fed back in as a map.
- Maps of 135,000 regions: humanized, on one line, over twelve switches, and with thousands of faults. Most take about 2 seconds. The slow ones are below.

### For the owner to decide
Each of these was seen, and could hurt a user, but could fairly be wanted. In the examples, `a.wav` has 1,000 frames at C4, and the declared range is key 60 unless another is given.

1. **`offset_random` is checked, though the ticket asks for it to be passed.** `offset_random=1000` gives `nothing to play` and code 1, in a report that also says `not checked: offset_random`. This is NOTES.md's open question.
2. **That can hide a fault, which the ticket forbids.** Put four layers with 97, 98, 99 and 100 takes on one key, and lose one recording: it's reported. Add `offset_random=5000` to take 3 of each, and the map is refused with no report. NOTES.md allows this, and it takes unlikely rotations.
3. **Loops that are stored in a recording aren't checked.** `loop_mode=loop_continuous` with no points is taken to loop the whole recording, and passes. A player would usually take the points from the audio file, which is never read.
4. **A layer with a name of its own can stop short.** With keys 60-62 declared, `close` on 60-62 and `room` on 60-61 give "no faults", unless `room` has `check_whole=yes`.
5. **An articulation that has lost all its regions isn't missed.** `<group> sw_last=25 sw_label=Pizz` with no regions, between switches 24 and 26, gives "no faults".
6. **Doubling and stretch outside the declared range aren't reported.** Regions on 60-72 and 61-72 give "no faults". Nor is stretch checked for a recording with a blank pitch, even at `transpose=24`.
7. **A typo after a name becomes part of the name.** `check_layer=main hivel 60`, with its `=` left out, makes a new layer, so its overlap with `main` gives "no faults". A label likewise swallows a `hivel=60` that follows a no-break space.
8. **Two kinds of large map take half a minute,** and README.md gives neither. A clean kit of 135,168 regions takes 40 s with 1,056 layers (88 keys by 12 microphones). With 704 layers over twelve switches it takes 32 s, and 2 s once they're renamed to 8 layers. A piano of that size whose regions all lack their keys takes 31 s.

Earlier tickets settled the rest, and they still behave as settled:
- "No faults" is given for a crossfade that doesn't line up, `volume=-80 group_volume=-80`, two layers that cut each other off by `off_by`, and a linked map whose own folder lacks the recording.
- Keys between `sw_lokey` and `sw_hikey` that no `sw_last` names are ordinary keys. So `sw_lokey=24 sw_hikey=72` passes, though a player may take key 60 for a switch and fall silent.
- Faults in unequal rotations are slow. The report is also huge, which README.md doesn't say: a late start on take 3 of layers with 5, 7, 11, 13 and 16 takes, on a whole piano, printed 32 million lines (2.8 GB) in 95 s.

## 2027-01-08, second review, at c8b467b
**No bug was found.** The first gap below comes closest.

### What was tried
- 3,000 random maps, each rewritten in ways that mustn't change its faults: regions shuffled or split, settings spread over every header and overridden, key names, aliases, comments and all three line endings. The faults never changed. Their order, merging and count, and the semitones quoted, were right too.
- The example's map and inventory cut at every byte, and 20,000 damaged copies. None panicked, was called clean, or sent an escape to the terminal.
- Linked folders, accented names, comment marks inside values, spreadsheet habits in the inventory, and mistakes on the command line.
- 3,000 maps in one run, against an inventory of a million rows and with 64 open files allowed: 4 s, and the one hole was found.
- Maps of up to 135,000 regions with long rotations, uneven velocity splits, many comments, and crossfades on two axes. The slow ones are below.

### For the owner to decide
Each of these was seen, and isn't in the first review. The examples use its `a.wav` and its declared range.

1. **An instrument in a linked folder has every recording called missing.** Let `studio/piano` be a link to another drive, with `sample=a.wav` in its map and `piano/a.wav` in `studio/inv.csv`. From `studio`, `-i inv.csv piano/map.sfz` gives `a.wav isn't in the inventory` and code 1, though both names lead to one file. README.md says that such names match, and warns only of a linked file. It isn't counted as a bug because it follows from two settled rules: a map counts from its real folder, and links aren't followed in the names of recordings (NOTES.md). It passes once the inventory gives the real path.
2. **`..` after a link can hide a missing recording.** If `piano/samples` is a link to another drive, `default_path=samples/` with `sample=../a.wav` is matched to `piano/a.wav`, and gives "no faults". On disk it leads to the other drive. That's the same rule on links, against rule 9.
3. **A crossfade on the pedal makes a large map slow,** which README.md doesn't say. Take a clean piano of 135,168 regions: 88 keys, 12 microphone layers, 8 crossfaded strengths, 2 pedal states and 8 takes. With the pedal states crossfaded over 40-70 it takes 20 s. If each layer's fades also lie one step above the last layer's it takes 82 s, against 5 s with a plain pedal split. With every layer's fades drawn at random it took 146 s. Only such unlikely maps took minutes.
4. **Recordings that no map uses aren't mentioned.** So a map that's cut short just before its `room` layer gives "no faults", though the inventory lists the room's recordings.
5. **A key can play the wrong note and pass.** `key=60 transpose=2` and `key=60 tune=300` give "no faults", with nothing named as not checked. So does `pitch_keytrack=1`, mistyped for 100, on keys 60-63, which then all play C4.
6. **A comment mark inside a label swallows settings.** `sw_label=mp//mf hivel=60` loses its `hivel`, and gives "no faults". `group_label=soft/*loud` hides every region up to the next `*/`. A player may well do the same.
7. **An accent has to be encoded alike in both files.** `Flügel.wav` is called missing if the map has `ü` as one character and the inventory as two, as a listing from a Mac may. The names look identical.

Rotations of 100 and 99 takes left in one layer, on 122,584 regions, take 45 s to report their one overlap. That's close to README.md's limit on unequal rotations.
