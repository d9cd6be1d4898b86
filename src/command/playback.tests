// The part of a recording that's played, and its loop.
import server/scenarios { CommandResult, run_command, write_file }
import ../main { with_studio, write_group, write_map }

test "a map with nothing to play is never called clean" with scenarios {
  with_studio(() => {
    (setting, exit_code) = each(
      ("offset=5000", u8(1)),
      ("offset_random=5000", u8(1)),
      ("amplitude=0", u8(2)),
      ("end=-1.0", u8(2)),
    )
    write_file(
      "mute.sfz",
      "<control> check_lokey=60 check_hikey=60 <region> sample=a.wav {setting}",
    )
    run = run_command("-i studio.csv mute.sfz")
    expect run.exit_code == exit_code and not run.stdout.contains("no faults")
  })
}

test "a loop that playing never reaches is a bad loop" with scenarios {
  with_studio(() => {
    write_file("studio.csv", "file,frames,pitch\na.wav,1000,\n")
    write_map("pad.sfz", (60, 67), """
      <group> sample=a.wav loop_mode=loop_continuous
      <region> key=60 end=899 loop_start=500 loop_end=900
      <region> key=61 end=900 loop_start=500 loop_end=900
      <region> key=62 offset=901 loop_start=10 loop_end=900
      <region> key=63 offset=900 end=5000 loop_start=10 loop_end=900
      <region> key=64 end=100 loop_start=500
      <region> key=65 end=100
      <region> key=66 end=100 loop_end=1000
      <region> key=67 end=5000
      """)
    expect run_command("-i studio.csv pad.sfz") == CommandResult {
      exit_code: 1,
      stdout: """
        pad.sfz: 8 regions, checked on keys C4 to G4 (60-67), velocity 1-127
          bad loop: key C4 (60), velocity 1-127
            line 3: a.wav loops to frame 900, but playing ends at frame 899
          bad loop: key D4 (62), velocity 1-127
            line 5: a.wav loops to frame 900, but playing starts at frame 901
          bad loop: key E4 (64), velocity 1-127
            line 7: a.wav loops from frame 500, which isn't before the end at 100
          bad loop: key F#4 (66), velocity 1-127
            line 9: a.wav loops to frame 1000, but its last frame is 999
          not checked: stored loop points
        pad.sfz: 4 faults

        """,
    }
  })
}

test "a loop that lacks a point is named as not checked, after the settings" with scenarios {
  with_studio(() => {
    write_group("pad.sfz", "volume=-3 pan=10 loop_mode=loop_continuous", "<region> sample=c.wav")
    write_group("half.sfz", "", "<region> sample=c.wav loop_start=20000")
    write_group(
      "both.sfz",
      "loop_mode=loop_sustain loop_start=20000",
      "<region> sample=c.wav loop_end=90000",
    )
    write_group(
      "shot.sfz",
      "loop_mode=loop_continuous loop_start=20000",
      "<region> sample=c.wav loop_mode=one_shot",
    )
    expect run_command("-i studio.csv pad.sfz half.sfz both.sfz shot.sfz") == CommandResult {
      stdout: """
        pad.sfz: 1 region, checked on keys C4 to D4 (60-62), velocity 1-127
          not checked: pan, volume, stored loop points
        pad.sfz: no faults
        half.sfz: 1 region, checked on keys C4 to D4 (60-62), velocity 1-127
          not checked: stored loop points
        half.sfz: no faults
        both.sfz: 1 region, checked on keys C4 to D4 (60-62), velocity 1-127
        both.sfz: no faults
        shot.sfz: 1 region, checked on keys C4 to D4 (60-62), velocity 1-127
        shot.sfz: no faults

        """,
    }
  })
}

test "a late start leaves nothing to play, or a loop that isn't reached" with scenarios {
  with_studio(() => {
    write_map("late.sfz", (60, 65), """
      <group> sample=noise.wav offset=900
      <region> key=60 offset_random=99
      <region> key=61 offset_random=100
      <region> key=62 offset_random=50 end=950
      <region> key=63 offset=1000
      <region> key=64 offset_random=51 loop_start=10 loop_end=950
      <region> key=65 sample=empty.wav
      """)
    expect run_command("-i studio.csv late.sfz") == CommandResult {
      exit_code: 1,
      stdout: """
        late.sfz: 6 regions, checked on keys C4 to F4 (60-65), velocity 1-127
          missing recording: key F4 (65), velocity 1-127
            line 8: empty.wav has no frames
          nothing to play: keys C#4 to D#4 (61-63), velocity 1-127
            line 4: noise.wav can start at frame 1000 with offset_random, but its last frame is 999
            line 5: noise.wav can start at frame 950 with offset_random, which isn't before the end at 950
            line 6: noise.wav starts at frame 1000, but its last frame is 999
          bad loop: key E4 (64), velocity 1-127
            line 7: noise.wav loops to frame 950, but playing can start at frame 951 with offset_random
          not checked: offset_random
        late.sfz: 3 faults

        """,
    }
  })
}

test "loop points are whole frames from 0, and aren't checked under no_loop" with scenarios {
  with_studio(() => {
    write_map("loops.sfz", (60, 63), """
      <group> sample=noise.wav
      <region> key=60 loop_start=-1 loop_end=900
      <region> key=61 loop_start=10 loop_end=900.5
      <region> key=62 loop_start=10.0 loop_end=999
      <region> key=63 loop_mode=no_loop loop_end=900 hivel 60
      """)
    expect run_command("-i studio.csv loops.sfz") == CommandResult {
      exit_code: 1,
      stdout: """
        loops.sfz: 4 regions, checked on keys C4 to D#4 (60-63), velocity 1-127
          bad loop: keys C4 to C#4 (60-61), velocity 1-127
            line 3: noise.wav loops from frame -1, but its first frame is 0
            line 4: noise.wav loops at "900.5", which isn't a whole frame number
        loops.sfz: 1 fault

        """,
    }
  })
}
