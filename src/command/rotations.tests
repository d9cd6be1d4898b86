// Rotations of different lengths.
import server/scenarios { CommandResult, run_command }
import ../main { with_studio, write_map }

test "unequal rotations are reported by combined take, unless that's too long" with scenarios {
  with_studio(() => {
    write_map("long.sfz", (60, 60), """
      <region> sample=noise.wav key=60 seq_length=97
      <region> sample=noise.wav key=60 seq_length=98
      <region> sample=noise.wav key=60 seq_length=99
      <region> sample=noise.wav key=60 seq_length=100
      """)
    write_map("drift.sfz", (60, 60), """
      <region> sample=c.wav key=60 seq_length=2 seq_position=2
      <region> sample=noise.wav key=60 seq_length=3 seq_position=3
      """)
    expect run_command("-i studio.csv long.sfz drift.sfz") == CommandResult {
      exit_code: 2,
      stdout: """
        drift.sfz: 2 regions, checked on key C4 (60), velocity 1-127
          hole: key C4 (60), velocity 1-127, take 1 of 6
          hole: key C4 (60), velocity 1-127, take 5 of 6
          overlap: key C4 (60), velocity 1-127, take 6 of 6
            line 2: c.wav
            line 3: noise.wav
        drift.sfz: 3 faults

        """,
      stderr: "mapcheck: long.sfz: the seq_length values on one note need over 1,000,000 strikes to repeat\n",
    }
  })
}
