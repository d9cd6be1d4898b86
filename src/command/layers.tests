// Layers, and their release samples.
import server/scenarios { CommandResult, run_command }
import ../main { with_studio, write_map }

test "hammer noise doesn't hide that the strings stop short" with scenarios {
  with_studio(() => {
    write_map("piano.sfz", (60, 63), """
      <region> sample=a.wav lokey=60 hikey=61 hivel=120
      <region> sample=noise.wav check_layer=hammer lokey=60 hikey=62
      """)
    expect run_command("-i studio.csv piano.sfz") == CommandResult {
      exit_code: 1,
      stdout: """
        piano.sfz: 2 regions, checked on keys C4 to D#4 (60-63), velocity 1-127
          hole: key D#4 (63), velocity 1-127
          hole in layer main: keys C4 to C#4 (60-61), velocity 121-127
          hole in layer main: key D4 (62), velocity 1-127
        piano.sfz: 3 faults

        """,
    }
  })
}

test "check_whole chooses the layers that must cover the range" with scenarios {
  with_studio(() => {
    write_map("piano.sfz", (60, 62), """
      <region> sample=noise.wav trigger=release
      <group> check_layer=strings check_whole=yes
      <region> sample=a.wav hicc64=63
      <group> check_layer=resonance
      <region> sample=noise.wav locc64=64
      """)
    write_map("split.sfz", (60, 62), """
      <region> sample=a.wav lokey=60 hikey=60
      <region> sample=a.wav lokey=61 hikey=61 check_whole=no
      <region> sample=a.wav lokey=62 hikey=62 check_layer=lead
      """)
    expect run_command("-i studio.csv piano.sfz split.sfz") == CommandResult {
      exit_code: 1,
      stdout: """
        piano.sfz: 3 regions, checked on keys C4 to D4 (60-62), velocity 1-127
          hole in layer strings: keys C4 to D4 (60-62), velocity 1-127, pedal down
        piano.sfz: 1 fault
        split.sfz: 3 regions, checked on keys C4 to D4 (60-62), velocity 1-127
        split.sfz: no faults

        """,
    }
  })
}

test "a layer that's both whole and not is refused" with scenarios {
  with_studio(() => {
    write_map("piano.sfz", (60, 61), """
      <group> check_layer=strings check_whole=yes
      <region> sample=a.wav lokey=60 hikey=60
      <region> sample=a.wav lokey=61 hikey=61 check_whole=no
      """)
    expect run_command("-i studio.csv piano.sfz") == CommandResult {
      exit_code: 2,
      stderr: "mapcheck: piano.sfz:4: layer strings has both check_whole=yes and check_whole=no\n",
    }
  })
}

test "a key that has lost its release sample is reported" with scenarios {
  with_studio(() => {
    write_map("piano.sfz", (60, 63), """
      <region> sample=a.wav
      <region> sample=a.wav lokey=60 hikey=60 lovel=127
      <group> trigger=release sample=noise.wav
      <region> key=60
      <region> key=62 seq_length=2 seq_position=1
      """)
    expect run_command("-i studio.csv piano.sfz") == CommandResult {
      exit_code: 1,
      stdout: """
        piano.sfz: 4 regions, checked on keys C4 to D#4 (60-63), velocity 1-127
          release hole in layer main: key C#4 (61), velocity 1-127
          release hole in layer main: key D4 (62), velocity 1-127, take 2 of 2
          overlap: key C4 (60), velocity 127
            line 2: a.wav
            line 3: a.wav
        piano.sfz: 3 faults

        """,
    }
  })
}
