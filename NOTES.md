# Notes

## Open questions
- **Which formats?** SPEC.md names none. Maps are SFZ, the usual text format with inherited groups, and the inventory is CSV.
- **Is a loop's end its last frame, or the one after?** Its last, as in SFZ. So a recording of 1,000 frames allows `loop_end=999`, and not 1000.
- **How far is overstretched?** More than 3 semitones, unless the map or the command line says otherwise.

## Rules that must always hold
1. Every silent note in the declared range is reported, at any strength, pedal position and take, and a note that sounds is never called a hole.
2. Every accidental doubling in the declared range is reported.
3. Declared layers and crossfades never count as accidental overlaps.
4. A loop passes only if it starts before it ends and lies wholly within its recording, in whole frames.
5. Every missing recording and every overstretched key is reported.
6. Merging faults into ranges never hides a fault, and never blames a healthy note.
7. A map that the checker can't understand is never called clean.
