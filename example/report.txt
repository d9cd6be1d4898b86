example/piano.sfz: 7 regions, checked on keys C4 to B4 (60-71), velocity 1-127
  hole: keys F#4 to B4 (66-71), velocity 121-127, pedal up, take 2 of 2
  hole in layer main: keys F#4 to B4 (66-71), velocity 121-127, pedal down, take 2 of 2
  overlap: key F4 (65), velocity 1-69
    line 5: piano/D4 soft.wav
    line 6: piano/A4 soft.wav
  missing recording: keys C4 to F4 (60-65), velocity 55-127, take 2 of 2
    line 11: piano/D4 loud 2.wav isn't in the inventory
  bad loop: keys C4 to B4 (60-71), velocity 1-127, pedal down
    line 17: piano/resonance.wav loops to frame 96000, but its last frame is 95999
  overstretched: key F4 (65), velocity 1-69
    line 6: piano/A4 soft.wav reaches 4 semitones below its A4, and the limit is 3
example/piano.sfz: 6 faults
