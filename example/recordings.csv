file,frames,pitch
piano/D4 soft.wav,480000,D4
piano/A4 soft.wav,432000,A4
piano/D4 loud 1.wav,528000,D4
piano/A4 loud 1.wav,504000,A4
piano/A4 loud 2.wav,501000,A4
piano/resonance.wav,96000,
