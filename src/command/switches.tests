// Maps with key switches.
import server/scenarios { CommandResult, run_command }
import ../main { with_studio, write_map }

test "a map with no switch for its default is checked before any switch" with scenarios {
  with_studio(() => {
    write_map("flute.sfz", (60, 62), "<region> sample=a.wav sw_last=24 lokey=60 hikey=61")
    write_map("oboe.sfz", (60, 62), """
      <global> sw_default=25 lokey=60 hikey=62
      <region> sample=a.wav sw_last=24
      <region> sample=noise.wav check_layer=breath
      """)
    expect run_command("-i studio.csv flute.sfz oboe.sfz") == CommandResult {
      exit_code: 1,
      stdout: """
        flute.sfz: 1 region, checked on keys C4 to D4 (60-62), velocity 1-127
          checked with switch C1 (24): keys C4 to D4 (60-62)
          hole: keys C4 to D4 (60-62), velocity 1-127, before any switch
          hole: key D4 (62), velocity 1-127, switch C1 (24)
        flute.sfz: 2 faults
        oboe.sfz: 2 regions, checked on keys C4 to D4 (60-62), velocity 1-127
          checked with switch C1 (24): keys C4 to D4 (60-62)
          hole in layer main: keys C4 to D4 (60-62), velocity 1-127, before any switch
        oboe.sfz: 1 fault

        """,
    }
  })
}

test "whole layers are asked for in every articulation, and the bounds of others are its own"
    with scenarios {
  with_studio(() => {
    write_map("guitar.sfz", (60, 62), """
      <global> sw_default=24 lokey=60 hikey=62 sample=noise.wav
      <region> check_layer=pick
      <group> sw_last=24
      <region> sample=a.wav
      <region> trigger=release key=60
      <region> trigger=release key=62
      <region> check_layer=buzz key=60
      <group> sw_last=25
      <region> sample=a.wav
      <region> trigger=release key=61
      <region> check_layer=buzz key=62
      <group> sw_last=26
      <region> trigger=release
      """)
    expect run_command("-i studio.csv guitar.sfz") == CommandResult {
      exit_code: 1,
      stdout: """
        guitar.sfz: 9 regions, checked on keys C4 to D4 (60-62), velocity 1-127
          checked with switch C1 (24): keys C4 to D4 (60-62)
          checked with switch C#1 (25): keys C4 to D4 (60-62)
          checked with switch D1 (26): keys C4 to D4 (60-62)
          hole in layer main: keys C4 to D4 (60-62), velocity 1-127, switch D1 (26)
          release hole in layer main: key C#4 (61), velocity 1-127, switch C1 (24)
        guitar.sfz: 2 faults

        """,
    }
  })
}

test "a range that every articulation has is reported once, with the lines blamed in any"
    with scenarios {
  with_studio(() => {
    write_map("violin.sfz", (60, 61), """
      <global> sw_default=24 lokey=60 hikey=61
      <region> sample=a.wav sw_last=24
      <region> sample=a.wav sw_last=25 hivel=100
      <region> sample=a.wav lovel=101
      <region> sample=gone.wav key=60 sw_last=25 check_layer=bow
      <region> sample=lost.wav key=60 sw_last=24 check_layer=bow
      """)
    expect run_command("-i studio.csv violin.sfz") == CommandResult {
      exit_code: 1,
      stdout: """
        violin.sfz: 5 regions, checked on keys C4 to C#4 (60-61), velocity 1-127
          checked with switch C1 (24): keys C4 to C#4 (60-61)
          checked with switch C#1 (25): keys C4 to C#4 (60-61)
          overlap: keys C4 to C#4 (60-61), velocity 101-127, switch C1 (24)
            line 3: a.wav
            line 5: a.wav
          missing recording: key C4 (60), velocity 1-127
            line 6: gone.wav isn't in the inventory
            line 7: lost.wav isn't in the inventory
        violin.sfz: 2 faults

        """,
    }
  })
}

test "one articulation's lost take is reported under its label" with scenarios {
  with_studio(() => {
    write_map("violin.sfz", (60, 63), """
      <global> sw_default=24 sample=a.wav lokey=60 hikey=62
      <group> sw_last=25 sw_label=Pizz seq_length=2
      <region> seq_position=1
      <region> seq_position=2 hikey=61
      <group> sw_last=24 sw_label=Arco
      <region> lokey=61
      """)
    expect run_command("-i studio.csv violin.sfz") == CommandResult {
      exit_code: 1,
      stdout: """
        violin.sfz: 3 regions, checked on keys C4 to D#4 (60-63), velocity 1-127
          checked with switch C1 (24) Arco: keys C4 to D#4 (60-63)
          checked with switch C#1 (25) Pizz: keys C4 to D#4 (60-63)
          hole: key D#4 (63), velocity 1-127
          hole: key C4 (60), velocity 1-127, switch C1 (24) Arco
          hole: key D4 (62), velocity 1-127, take 2 of 2, switch C#1 (25) Pizz
        violin.sfz: 3 faults

        """,
    }
  })
}

test "an articulation may declare its own keys" with scenarios {
  with_studio(() => {
    write_map("violin.sfz", (60, 62), """
      <global> sw_lokey=c1 sw_hikey=d1 sw_default=c1 lokey=60 hikey=62
      <group> sw_last=d1 check_lokey=62 check_hikey=63
      <region> sample=a.wav lokey=62 hikey=63
      <group> sw_last=c1 sw_label=Long bow
      <region> sample=a.wav
      <group> check_layer=bow
      <region> sample=noise.wav pan=10
      """)
    expect run_command("-i studio.csv violin.sfz") == CommandResult {
      stdout: """
        violin.sfz: 3 regions, checked on keys C4 to D4 (60-62), velocity 1-127
          checked with switch C1 (24) Long bow: keys C4 to D4 (60-62)
          checked with switch D1 (26): keys D4 to D#4 (62-63)
          not checked: pan
        violin.sfz: no faults

        """,
    }
  })
}

test "a note on a switch's key is a clash, inside the declared range or outside it" with scenarios {
  with_studio(() => {
    write_map("horn.sfz", (60, 61), """
      <global> sw_default=24
      <region> sample=noise.wav sw_last=24 lokey=25 hikey=61
      <region> sample=a.wav sw_last=25 lokey=60 hikey=61
      <region> sample=a.wav sw_last=61 lokey=60 hikey=61
      """)
    expect run_command("-i studio.csv horn.sfz") == CommandResult {
      exit_code: 1,
      stdout: """
        horn.sfz: 3 regions, checked on keys C4 to C#4 (60-61), velocity 1-127
          checked with switch C1 (24): keys C4 to C#4 (60-61)
          checked with switch C#1 (25): keys C4 to C#4 (60-61)
          checked with switch C#4 (61): keys C4 to C#4 (60-61)
          switch clash: key C#4 (61), velocity 1-127
            line 3: noise.wav
            line 4: a.wav
            line 5: a.wav
          switch clash: key C#1 (25), velocity 1-127, switch C1 (24)
            line 3: noise.wav
        horn.sfz: 2 faults

        """,
    }
  })
}

test "a switch that has lost all its regions is listed, with its hole" with scenarios {
  with_studio(() => {
    write_map("violin.sfz", (60, 62), """
      <global> sw_default=24 lokey=60 hikey=62
      <group> sw_last=24 sw_label=Arco
      <region> sample=c.wav
      <group> sw_last=25 sw_label=Pizz
      <group> sw_last=26 sw_label=Trem
      <region> sample=d.wav pitch_keycenter=62
      """)
    expect run_command("-i studio.csv violin.sfz") == CommandResult {
      exit_code: 1,
      stdout: """
        violin.sfz: 2 regions, checked on keys C4 to D4 (60-62), velocity 1-127
          checked with switch C1 (24) Arco: keys C4 to D4 (60-62)
          checked with switch C#1 (25) Pizz: keys C4 to D4 (60-62)
          checked with switch D1 (26) Trem: keys C4 to D4 (60-62)
          hole: keys C4 to D4 (60-62), velocity 1-127, switch C#1 (25) Pizz
        violin.sfz: 1 fault

        """,
    }
  })
}

test "a header with no region declares its switch's keys, and adds no layer" with scenarios {
  with_studio(() => {
    write_map("cut.sfz", (60, 62), """
      <global> sw_default=24 lokey=60 hikey=62
      <group> check_layer=bow
      <region> sample=noise.wav hikey=61
      <master> sw_last=24 sw_label=Arco
      <region> sample=c.wav
      <master> sw_last=27 sw_label=Harmonics check_lokey=61
      <group> check_layer=room check_whole=yes
      """)
    expect run_command("-i studio.csv cut.sfz") == CommandResult {
      exit_code: 1,
      stdout: """
        cut.sfz: 2 regions, checked on keys C4 to D4 (60-62), velocity 1-127
          checked with switch C1 (24) Arco: keys C4 to D4 (60-62)
          checked with switch D#1 (27) Harmonics: keys C#4 to D4 (61-62)
          hole: key D4 (62), velocity 1-127, switch D#1 (27) Harmonics
          hole in layer main: key C#4 (61), velocity 1-127, switch D#1 (27) Harmonics
        cut.sfz: 2 faults

        """,
    }
  })
}

test "a header with no region gives a default and a label, and is refused by its own line"
    with scenarios {
  with_studio(() => {
    write_map("plain.sfz", (60, 62), """
      <global> lokey=60 hikey=62
      <region> sample=c.wav
      <group> sw_last=24 sw_default=24 sw_label=Plain
      <group> sw_last=25 sw_label=Buzz
      <group> sw_last=25 check_layer=buzz
      <region> sample=noise.wav
      <group> sw_last=26
      <region> sample=noise.wav sw_last=25 check_layer=pick
      """)
    write_map("outside.sfz", (60, 62), """
      <global> sw_default=24 sw_lokey=24 sw_hikey=25 lokey=60 hikey=62
      <group> sw_last=24
      <region> sample=c.wav
      <group> sw_last=26
      """)
    expect run_command("-i studio.csv plain.sfz outside.sfz") == CommandResult {
      exit_code: 2,
      stdout: """
        plain.sfz: 3 regions, checked on keys C4 to D4 (60-62), velocity 1-127
          checked with switch C1 (24) Plain: keys C4 to D4 (60-62)
          checked with switch C#1 (25) Buzz: keys C4 to D4 (60-62)
        plain.sfz: no faults

        """,
      stderr: "mapcheck: outside.sfz:5: sw_last=26 is outside sw_lokey=24 to sw_hikey=25\n",
    }
  })
}

test "a switch outside its region's range of switches is refused" with scenarios {
  with_studio(() => {
    write_map("violin.sfz", (60, 60), """
      <global> sw_lokey=24 sw_hikey=25 sw_default=24 key=60
      <region> sample=a.wav sw_last=24
      <region> sample=a.wav sw_last=26
      """)
    expect run_command("-i studio.csv violin.sfz") == CommandResult {
      exit_code: 2,
      stderr: "mapcheck: violin.sfz:4: sw_last=26 is outside sw_lokey=24 to sw_hikey=25\n",
    }
  })
}

test "regions that disagree on their articulation's keys are refused" with scenarios {
  with_studio(() => {
    write_map("violin.sfz", (60, 62), """
      <global> sw_default=24 sample=a.wav
      <region> sw_last=24 key=60 check_hikey=60
      <region> sw_last=25 key=60 check_hikey=61
      <region> sw_last=25 key=61 check_hikey=62
      """)
    expect run_command("-i studio.csv violin.sfz") == CommandResult {
      exit_code: 2,
      stderr: "mapcheck: violin.sfz:5: check_hikey=62 disagrees with an earlier check_hikey=61\n",
    }
  })
}
