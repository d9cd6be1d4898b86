// Maps with pitch_random, delay_random and offset_random.
import server/scenarios { CommandResult, run_command }
import ../main { with_studio, write_group, write_map }

test "a humanized map with no faults is clean" with scenarios {
  with_studio(() => {
    write_map("violin.sfz", (60, 62), """
      <global> pitch_random=12 offset_random=400 delay_random=0.012 amp_random=1.5
      <region> sample=c.wav lokey=60 hikey=61 loop_start=20000 loop_end=90000
      <region> sample=d.wav key=62 loop_start=20000 loop_end=90000
      """)
    expect run_command("-i studio.csv violin.sfz") == CommandResult {
      stdout: """
        violin.sfz: 2 regions, checked on keys C4 to D4 (60-62), velocity 1-127
          not checked: amp_random, delay_random, offset_random, pitch_random
        violin.sfz: no faults

        """,
    }
  })
}

test "a humanized map has its faults reported" with scenarios {
  with_studio(() => {
    write_map("violin.sfz", (60, 64), """
      <group> pitch_random=7.5 offset_random=200 pan=-20
      <region> sample=c.wav lokey=60 hikey=61
      <region> sample=d.wav lokey=61 hikey=62 pitch_keycenter=62 pitch_random=20
      <region> sample=lost.wav key=64
      """)
    expect run_command("-i studio.csv violin.sfz") == CommandResult {
      exit_code: 1,
      stdout: """
        violin.sfz: 3 regions, checked on keys C4 to E4 (60-64), velocity 1-127
          hole: key D#4 (63), velocity 1-127
          overlap: key C#4 (61), velocity 1-127
            line 3: c.wav
            line 4: d.wav
          missing recording: key E4 (64), velocity 1-127
            line 5: lost.wav isn't in the inventory
          not checked: offset_random, pan, pitch_random
        violin.sfz: 3 faults

        """,
    }
  })
}

test "a humanized map is checked in each articulation, on its own tuning" with scenarios {
  with_studio(() => {
    write_map("viola.sfz", (60, 64), """
      <global> sw_default=24 lokey=60 hikey=64
      <master> sw_last=24 sw_label=Arco pitch_random=50
      <region> sample=c.wav
      <master> sw_last=25 sw_label=Pizz delay_random=1 seq_length=2
      <region> sample=d.wav pitch_keycenter=62 seq_position=1
      """)
    expect run_command("-i studio.csv viola.sfz") == CommandResult {
      exit_code: 1,
      stdout: """
        viola.sfz: 2 regions, checked on keys C4 to E4 (60-64), velocity 1-127
          checked with switch C1 (24) Arco: keys C4 to E4 (60-64)
          checked with switch C#1 (25) Pizz: keys C4 to E4 (60-64)
          hole: keys C4 to E4 (60-64), velocity 1-127, take 2 of 2, switch C#1 (25) Pizz
          overstretched: key E4 (64), velocity 1-127, switch C1 (24) Arco
            line 4: c.wav reaches 4 semitones above its C4, and the limit is 3
          not checked: delay_random, pitch_random
        viola.sfz: 2 faults

        """,
    }
  })
}

test "a humanizing setting is named even if it's 0, and only for the map that has it"
    with scenarios {
  with_studio(() => {
    write_map("snare.sfz", (38, 38), """
      <group> key=38 seq_length=2 offset=100 pitch_random=0 delay_random=0 offset_random=0
      <region> sample=snare1.wav seq_position=1
      <region> sample=snare2.wav seq_position=2 offset_random=64
      """)
    write_group("plain.sfz", "", "<region> sample=c.wav")
    expect run_command("-i studio.csv snare.sfz plain.sfz") == CommandResult {
      stdout: """
        snare.sfz: 2 regions, checked on key D2 (38), velocity 1-127
          not checked: delay_random, offset_random, pitch_random
        snare.sfz: no faults
        plain.sfz: 1 region, checked on keys C4 to D4 (60-62), velocity 1-127
        plain.sfz: no faults

        """,
    }
  })
}

test "too wide a pitch_random is refused, though its region overrides it" with scenarios {
  with_studio(() => {
    write_group("wide.sfz", "pitch_random=50.5", "<region> sample=c.wav pitch_random=10")
    expect run_command("-i studio.csv wide.sfz") == CommandResult {
      exit_code: 2,
      stderr: "mapcheck: wide.sfz:2: pitch_random=50.5 must be a number from 0 to 50\n",
    }
  })
}

test "a delay_random or a pitch_random outside its range is refused" with scenarios {
  with_studio(() => {
    write_group("late.sfz", "", "<region> sample=c.wav delay_random=1.5")
    write_group("early.sfz", "", "<region> sample=c.wav delay_random=-0.1")
    write_group("flat.sfz", "", "<region> sample=c.wav pitch_random=-5")
    write_group("word.sfz", "", "<region> sample=c.wav pitch_random=some")
    expect run_command("-i studio.csv late.sfz early.sfz flat.sfz word.sfz") == CommandResult {
      exit_code: 2,
      stderr: """
        mapcheck: late.sfz:3: delay_random=1.5 must be a number from 0 to 1
        mapcheck: early.sfz:3: delay_random=-0.1 must be a number from 0 to 1
        mapcheck: flat.sfz:3: pitch_random=-5 must be a number from 0 to 50
        mapcheck: word.sfz:3: pitch_random=some must be a number from 0 to 50

        """,
    }
  })
}

test "an offset_random that isn't a whole number from 0 up is refused" with scenarios {
  with_studio(() => {
    write_group("half.sfz", "", "<region> sample=c.wav offset_random=1.5")
    write_group("back.sfz", "", "<region> sample=c.wav offset_random=-1")
    write_group("good.sfz", "", "<region> sample=c.wav offset_random=1")
    expect run_command("-i studio.csv half.sfz back.sfz good.sfz") == CommandResult {
      exit_code: 2,
      stdout: """
        good.sfz: 1 region, checked on keys C4 to D4 (60-62), velocity 1-127
          not checked: offset_random
        good.sfz: no faults

        """,
      stderr: """
        mapcheck: half.sfz:3: offset_random=1.5 must be a whole frame number from 0 up
        mapcheck: back.sfz:3: offset_random=-1 must be a whole frame number from 0 up

        """,
    }
  })
}

test "a humanized map that chooses regions at random is refused" with scenarios {
  with_studio(() => {
    write_group(
      "dice.sfz",
      "pitch_random=12 delay_random=0.01",
      "<region> sample=c.wav lorand=0 hirand=0.5",
    )
    expect run_command("-i studio.csv dice.sfz") == CommandResult {
      exit_code: 2,
      stderr: "mapcheck: dice.sfz:3: lorand=0 isn't supported under <region>\n",
    }
  })
}
