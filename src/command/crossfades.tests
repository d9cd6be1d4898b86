// Crossfades that leave holes or overlaps.
import server/scenarios { CommandResult, run_command }
import ../main { with_studio, write_map }

test "fades that don't meet leave a hole, and those too far apart an overlap" with scenarios {
  with_studio(() => {
    write_map("fade.sfz", (60, 63), """
      <region> sample=noise.wav key=60 xfout_lovel=50 xfout_hivel=70
      <region> sample=noise.wav key=60 xfin_lovel=50 xfin_hivel=70
      <region> sample=noise.wav key=61 xfout_lovel=50 xfout_hivel=60
      <region> sample=noise.wav key=61 xfin_lovel=60 xfin_hivel=70
      <region> sample=noise.wav key=62 xfout_lovel=80 xfout_hivel=90
      <region> sample=noise.wav key=62 xfin_lovel=50 xfin_hivel=60
      <region> sample=noise.wav key=63 xfout_locc64=40 xfout_hicc64=64
      <region> sample=noise.wav key=63 xfin_locc64=66 xfin_hicc64=90
      """)
    expect run_command("-i studio.csv fade.sfz") == CommandResult {
      exit_code: 1,
      stdout: """
        fade.sfz: 8 regions, checked on keys C4 to D#4 (60-63), velocity 1-127
          hole: key C#4 (61), velocity 60
          hole: key D#4 (63), velocity 1-127, pedal at 64-66
          overlap: key D4 (62), velocity 61-79
            line 6: noise.wav
            line 7: noise.wav
        fade.sfz: 3 faults

        """,
    }
  })
}
