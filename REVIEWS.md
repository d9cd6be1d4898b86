# Reviews

## 2027-01-08, at 7b19670
**No bug was found.**

### What was tried
- 3,000 random maps with layers, fades, takes, release samples, switches, loops, tuning and humanizing, against a new strike-by-strike checker that isn't committed. The faults, the lines blamed and the exit codes all agreed, and no strike was named twice.
- The edges of the humanizing settings, frame numbers up to 2^63, odd numbers and key names, and labels and file names that resemble settings.
- Inventories with a byte-order mark, CR LF, quotes, repeated columns or a row cut short.
- Links, pipes, folders whose names aren't UTF-8, a map named twice, bad maps among good ones, a full disk, and a report fed back in as a map.
- Maps of 135,000 regions: humanized, on one line, over twelve switches, and with thousands of faults. Most take about 2 seconds. The slow ones are below.

### For the owner to decide
Each of these was seen, and could hurt a user, but could fairly be wanted. In the examples, `a.wav` has 1,000 frames at C4, and the declared range is key 60 unless another is given.

1. **`offset_random` is checked, though the ticket asks for it to be passed.** `offset_random=1000` gives `nothing to play` and code 1, in a report that also says `not checked: offset_random`. This is NOTES.md's open question.
2. **That can hide a fault, which the ticket forbids.** Put four layers with 97, 98, 99 and 100 takes on one key, and lose one recording: it's reported. Add `offset_random=5000` to take 3 of each, and the map is refused with no report. NOTES.md allows this, and it takes unlikely rotations.
3. **Loops that are stored in a recording aren't checked.** `loop_mode=loop_continuous` with no points is taken to loop the whole recording, and passes. A player would usually take the points from the audio file, which is never read.
4. **A layer with a name of its own can stop short.** With keys 60-62 declared, `close` on 60-62 and `room` on 60-61 give "no faults", unless `room` has `check_whole=yes`.
5. **An articulation that has lost all its regions isn't missed.** `<group> sw_last=25 sw_label=Pizz` with no regions, between switches 24 and 26, gives "no faults".
6. **Doubling and stretch outside the declared range aren't reported.** Regions on 60-72 and 61-72 give "no faults". Nor is stretch checked for a recording with a blank pitch, even at `transpose=24`.
7. **A typo after a name becomes part of the name.** `check_layer=main hivel 60`, with its `=` left out, makes a new layer, so its overlap with `main` gives "no faults". A label likewise swallows a `hivel=60` that follows a no-break space.
8. **Two kinds of large map take half a minute,** and README.md gives neither. A clean kit of 135,168 regions takes 40 s with 1,056 layers (88 keys by 12 microphones). With 704 layers over twelve switches it takes 32 s, and 2 s once they're renamed to 8 layers. A piano of that size whose regions all lack their keys takes 31 s.

Earlier tickets settled the rest, and they still behave as settled:
- "No faults" is given for a crossfade that doesn't line up, `volume=-80 group_volume=-80`, two layers that cut each other off by `off_by`, and a linked map whose own folder lacks the recording.
- Keys between `sw_lokey` and `sw_hikey` that no `sw_last` names are ordinary keys. So `sw_lokey=24 sw_hikey=72` passes, though a player may take key 60 for a switch and fall silent.
- Faults in unequal rotations are slow. The report is also huge, which README.md doesn't say: a late start on take 3 of layers with 5, 7, 11, 13 and 16 takes, on a whole piano, printed 32 million lines (2.8 GB) in 95 s.
