// Stretch and pitch.
import server/scenarios { CommandResult, run_command, write_file }
import ../main { with_studio, write_map }

test "--max-stretch sets the limit where the map doesn't" with scenarios {
  with_studio(() => {
    wide = "<control> check_lokey=60 check_hikey=64 <global> <region> sample=a.wav"
    write_file("wide.sfz", wide)
    write_file("strict.sfz", "{wide} check_stretch=3")
    expect run_command("-i studio.csv wide.sfz").exit_code == 1
    expect run_command("-i studio.csv --max-stretch 4 wide.sfz").exit_code == 0
    expect run_command("-i studio.csv --max-stretch 4 strict.sfz").exit_code == 1
  })
}

test "stretch is judged by each region's limit, and pitch by its key center" with scenarios {
  with_studio(() => {
    write_map("pitch.sfz", (57, 64), """
      <region> sample=c.wav lokey=57 hikey=60
      <region> sample=d.wav key=61
      <region> sample=d.wav lokey=62 hikey=63 pitch_keycenter=sample tune=50
      <region> sample=c.wav key=64 transpose=4 check_stretch=4
      """)
    expect run_command("-i studio.csv --max-stretch 1 pitch.sfz") == CommandResult {
      exit_code: 1,
      stdout: """
        pitch.sfz: 4 regions, checked on keys A3 to E4 (57-64), velocity 1-127
          overstretched: keys A3 to A#3 (57-58), velocity 1-127
            line 2: c.wav reaches 3 semitones below its C4, and the limit is 1
          wrong pitch: key C#4 (61), velocity 1-127
            line 3: d.wav is recorded at D4 (62), but mapped as C#4 (61)
        pitch.sfz: 2 faults

        """,
    }
  })
}
