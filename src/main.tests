// These tests run the real main on a simulated machine. This file has the command line and the exit
// codes, and the studio that the tests in command/ use too. Those have a file for each subject.
import file_details
import server/scenarios { CommandResult, main_host, run_command, write_file }

const studio_inventory = """
  file,frames,pitch
  a.wav,1000,C4
  c.wav,96000,60
  d.wav,96000,62
  e.wav,96000,64
  snare1.wav,30000,
  snare2.wav,30000,
  noise.wav,1000,
  """

pub fn with_studio(scene: fn()) {
  scenarios.run(main, autostart: false, () => {
    write_file("studio.csv", studio_inventory)
    write_file("good.sfz", "<control> check_lokey=60 check_hikey=60 <region> sample=a.wav")
    write_file("empty.sfz", "")
    scene()
  })
}

// Writes a map whose first line declares `keys`, so that `rest` begins on line 2.
pub fn write_map(name: Str, keys: (Int, Int), rest: Str) {
  write_file(name, "<control> check_lokey={keys.0} check_hikey={keys.1}\n{rest}")
}

// Writes a map of the keys C4 to D4. Line 2 is a <group> on those keys that also has `settings`,
// and `rest` begins on line 3.
pub fn write_group(name: Str, settings: Str, rest: Str) {
  write_map(name, (60, 62), "<group> lokey=60 hikey=62 {settings}\n{rest}")
}

pub fn make_link(at: Str, target: Str) {
  write_file("{at}.txt", "")  // This makes the link's folder.
  main_host().edit_disk(disk => {
    with Fs, Disk, FileInfo, FileControl = edit disk {
      file_details.make_symlink(system.any_path(target), system.any_path(at))
    }
  })
}

// Returns the lines that blame a region.
pub fn blames(run: CommandResult) -> List<Text> {
  run.stdout.lines().filter_map(line => line.strip_prefix("    ")).map(line => Text(line))
}

const good_report =
  "good.sfz: 1 region, checked on key C4 (60), velocity 1-127\ngood.sfz: no faults\n"

const empty_report = """
  empty.sfz: 0 regions, checked on keys C-1 to G9 (0-127), velocity 1-127
    hole: keys C-1 to G9 (0-127), velocity 1-127
  empty.sfz: 1 fault

  """

test "a clean map exits with 0" with scenarios {
  with_studio(() => {
    expect run_command("-i studio.csv good.sfz") == CommandResult { stdout: good_report }
  })
}

test "a fault in any map exits with 1" with scenarios {
  with_studio(() => {
    expect run_command("-i studio.csv empty.sfz good.sfz")
      == CommandResult { exit_code: 1, stdout: empty_report + good_report }
  })
}

test "a map that can't be checked exits with 2, and the rest are still checked" with scenarios {
  with_studio(() => {
    write_file("typo.sfz", "\n<regoin>")
    write_file(
      "long.sfz",
      [97, 98, 99, 100].map(length => "<region> sample=a.wav seq_length={length}").join("\n"),
    )
    expect run_command("-i studio.csv absent.sfz typo.sfz long.sfz empty.sfz") == CommandResult {
      exit_code: 2,
      stdout: empty_report,
      stderr: """
        mapcheck: absent.sfz: no such file or folder
        mapcheck: typo.sfz:2: <regoin> isn't supported
        mapcheck: long.sfz: the seq_length values on one note need over 1,000,000 strikes to repeat

        """,
    }
  })
}

test "a map with nothing to play is never called clean" with scenarios {
  with_studio(() => {
    (setting, exit_code) = each(
      ("offset=5000", u8(1)),
      ("offset_random=5000", u8(1)),
      ("amplitude=0", u8(2)),
      ("end=-1.0", u8(2)),
    )
    write_file(
      "mute.sfz",
      "<control> check_lokey=60 check_hikey=60 <region> sample=a.wav {setting}",
    )
    run = run_command("-i studio.csv mute.sfz")
    expect run.exit_code == exit_code and not run.stdout.contains("no faults")
  })
}

test "a region whose header was lost after a curve is never called clean" with scenarios {
  with_studio(() => {
    write_file(
      "lost.sfz",
      """
        <control> check_lokey=60 check_hikey=60 <region> sample=a.wav
        <curve> curve_index=7 v000=0 v127=1
        sample=lost.wav key=61
        """,
    )
    expect run_command("-i studio.csv lost.sfz") == CommandResult {
      exit_code: 2,
      stderr: "mapcheck: lost.sfz:3: sample=lost.wav isn't supported under <curve>\n",
    }
  })
}

test "a map and an inventory have to be named" with scenarios {
  with_studio(() => {
    expect run_command(each("good.sfz", "-i studio.csv")).exit_code == 2
  })
}

test "nothing is checked without a usable inventory" with scenarios {
  with_studio(() => {
    expect run_command("-i absent.csv good.sfz")
      == CommandResult { exit_code: 2, stderr: "mapcheck: absent.csv: no such file or folder\n" }
    expect run_command("-i good.sfz good.sfz")
      == CommandResult { exit_code: 2, stderr: "mapcheck: good.sfz:1: no column is named file\n" }
  })
}

test "--max-stretch sets the limit where the map doesn't" with scenarios {
  with_studio(() => {
    wide = "<control> check_lokey=60 check_hikey=64 <global> <region> sample=a.wav"
    write_file("wide.sfz", wide)
    write_file("strict.sfz", "{wide} check_stretch=3")
    expect run_command("-i studio.csv wide.sfz").exit_code == 1
    expect run_command("-i studio.csv --max-stretch 4 wide.sfz").exit_code == 0
    expect run_command("-i studio.csv --max-stretch 4 strict.sfz").exit_code == 1
  })
}

test "hammer noise doesn't hide that the strings stop short" with scenarios {
  with_studio(() => {
    write_map("piano.sfz", (60, 63), """
      <region> sample=a.wav lokey=60 hikey=61 hivel=120
      <region> sample=noise.wav check_layer=hammer lokey=60 hikey=62
      """)
    expect run_command("-i studio.csv piano.sfz") == CommandResult {
      exit_code: 1,
      stdout: """
        piano.sfz: 2 regions, checked on keys C4 to D#4 (60-63), velocity 1-127
          hole: key D#4 (63), velocity 1-127
          hole in layer main: keys C4 to C#4 (60-61), velocity 121-127
          hole in layer main: key D4 (62), velocity 1-127
        piano.sfz: 3 faults

        """,
    }
  })
}

test "check_whole chooses the layers that must cover the range" with scenarios {
  with_studio(() => {
    write_map("piano.sfz", (60, 62), """
      <region> sample=noise.wav trigger=release
      <group> check_layer=strings check_whole=yes
      <region> sample=a.wav hicc64=63
      <group> check_layer=resonance
      <region> sample=noise.wav locc64=64
      """)
    write_map("split.sfz", (60, 62), """
      <region> sample=a.wav lokey=60 hikey=60
      <region> sample=a.wav lokey=61 hikey=61 check_whole=no
      <region> sample=a.wav lokey=62 hikey=62 check_layer=lead
      """)
    expect run_command("-i studio.csv piano.sfz split.sfz") == CommandResult {
      exit_code: 1,
      stdout: """
        piano.sfz: 3 regions, checked on keys C4 to D4 (60-62), velocity 1-127
          hole in layer strings: keys C4 to D4 (60-62), velocity 1-127, pedal down
        piano.sfz: 1 fault
        split.sfz: 3 regions, checked on keys C4 to D4 (60-62), velocity 1-127
        split.sfz: no faults

        """,
    }
  })
}

test "a layer that's both whole and not is refused" with scenarios {
  with_studio(() => {
    write_map("piano.sfz", (60, 61), """
      <group> check_layer=strings check_whole=yes
      <region> sample=a.wav lokey=60 hikey=60
      <region> sample=a.wav lokey=61 hikey=61 check_whole=no
      """)
    expect run_command("-i studio.csv piano.sfz") == CommandResult {
      exit_code: 2,
      stderr: "mapcheck: piano.sfz:4: layer strings has both check_whole=yes and check_whole=no\n",
    }
  })
}

test "a key that has lost its release sample is reported" with scenarios {
  with_studio(() => {
    write_map("piano.sfz", (60, 63), """
      <region> sample=a.wav
      <region> sample=a.wav lokey=60 hikey=60 lovel=127
      <group> trigger=release sample=noise.wav
      <region> key=60
      <region> key=62 seq_length=2 seq_position=1
      """)
    expect run_command("-i studio.csv piano.sfz") == CommandResult {
      exit_code: 1,
      stdout: """
        piano.sfz: 4 regions, checked on keys C4 to D#4 (60-63), velocity 1-127
          release hole in layer main: key C#4 (61), velocity 1-127
          release hole in layer main: key D4 (62), velocity 1-127, take 2 of 2
          overlap: key C4 (60), velocity 127
            line 2: a.wav
            line 3: a.wav
        piano.sfz: 3 faults

        """,
    }
  })
}

test "a loop that playing never reaches is a bad loop" with scenarios {
  with_studio(() => {
    write_file("studio.csv", "file,frames,pitch\na.wav,1000,\n")
    write_map("pad.sfz", (60, 67), """
      <group> sample=a.wav loop_mode=loop_continuous
      <region> key=60 end=899 loop_start=500 loop_end=900
      <region> key=61 end=900 loop_start=500 loop_end=900
      <region> key=62 offset=901 loop_start=10 loop_end=900
      <region> key=63 offset=900 end=5000 loop_start=10 loop_end=900
      <region> key=64 end=100 loop_start=500
      <region> key=65 end=100
      <region> key=66 end=100 loop_end=1000
      <region> key=67 end=5000
      """)
    expect run_command("-i studio.csv pad.sfz") == CommandResult {
      exit_code: 1,
      stdout: """
        pad.sfz: 8 regions, checked on keys C4 to G4 (60-67), velocity 1-127
          bad loop: key C4 (60), velocity 1-127
            line 3: a.wav loops to frame 900, but playing ends at frame 899
          bad loop: key D4 (62), velocity 1-127
            line 5: a.wav loops to frame 900, but playing starts at frame 901
          bad loop: key E4 (64), velocity 1-127
            line 7: a.wav loops from frame 500, which isn't before the end at 100
          bad loop: key F#4 (66), velocity 1-127
            line 9: a.wav loops to frame 1000, but its last frame is 999
          not checked: stored loop points
        pad.sfz: 4 faults

        """,
    }
  })
}

test "a setting that has lost its = doesn't make a new layer" with scenarios {
  with_studio(() => {
    write_group(
      "typo.sfz",
      "",
      """
        <region> sample=c.wav
        <region> sample=noise.wav check_layer=main hivel 60
        """,
    )
    expect run_command("-i studio.csv typo.sfz") == CommandResult {
      exit_code: 2,
      stderr: "mapcheck: typo.sfz:4: check_layer=main hivel 60 must be a name with no = or white space\n",
    }
  })
}

test "a layer's name or a label that may have swallowed a setting is refused" with scenarios {
  with_studio(() => {
    write_group("pasted.sfz", "group_label=soft\u{A0}hivel=60", "<region> sample=c.wav")
    write_group(
      "unseen.sfz",
      "",
      """
        <region> sample=c.wav
        <region> sample=noise.wav check_layer=main\u{A0}
        """,
    )
    write_group(
      "comma.sfz",
      "",
      """
        <region> sample=c.wav
        <region> sample=noise.wav check_layer=main,hivel=60
        """,
    )
    write_group(
      "words.sfz",
      "",
      """
        <region> sample=c.wav
        <group> lokey=60 hikey=62 check_layer=close mic
        <region> sample=noise.wav check_layer=room
        """,
    )
    write_group(
      "switch.sfz",
      "sw_default=24 sw_last=24 sw_label=Arco,hivel=60",
      "<region> sample=c.wav",
    )
    write_group(
      "good.sfz",
      "",
      """
        <region> sample=c.wav
        <group> lokey=60 hikey=62 group_label=Close mic, full volume check_layer=close_mic
        <region> sample=noise.wav
        """,
    )
    expect run_command(
      "-i studio.csv pasted.sfz unseen.sfz comma.sfz words.sfz switch.sfz good.sfz"
    )
      == CommandResult {
        exit_code: 2,
        stdout: """
          good.sfz: 2 regions, checked on keys C4 to D4 (60-62), velocity 1-127
            not checked: group_label
          good.sfz: no faults

          """,
        stderr: """
          mapcheck: pasted.sfz:2: group_label=soft\u{A0}hivel=60 must be a label with no =
          mapcheck: unseen.sfz:4: check_layer=main\u{A0} must be a name with no = or white space
          mapcheck: comma.sfz:4: check_layer=main,hivel=60 must be a name with no = or white space
          mapcheck: words.sfz:4: check_layer=close mic must be a name with no = or white space
          mapcheck: switch.sfz:2: sw_label=Arco,hivel=60 must be a label with no =

          """,
      }
  })
}

test "a loop that lacks a point is named as not checked, after the settings" with scenarios {
  with_studio(() => {
    write_group("pad.sfz", "volume=-3 pan=10 loop_mode=loop_continuous", "<region> sample=c.wav")
    write_group("half.sfz", "", "<region> sample=c.wav loop_start=20000")
    write_group(
      "both.sfz",
      "loop_mode=loop_sustain loop_start=20000",
      "<region> sample=c.wav loop_end=90000",
    )
    write_group(
      "shot.sfz",
      "loop_mode=loop_continuous loop_start=20000",
      "<region> sample=c.wav loop_mode=one_shot",
    )
    expect run_command("-i studio.csv pad.sfz half.sfz both.sfz shot.sfz") == CommandResult {
      stdout: """
        pad.sfz: 1 region, checked on keys C4 to D4 (60-62), velocity 1-127
          not checked: pan, volume, stored loop points
        pad.sfz: no faults
        half.sfz: 1 region, checked on keys C4 to D4 (60-62), velocity 1-127
          not checked: stored loop points
        half.sfz: no faults
        both.sfz: 1 region, checked on keys C4 to D4 (60-62), velocity 1-127
        both.sfz: no faults
        shot.sfz: 1 region, checked on keys C4 to D4 (60-62), velocity 1-127
        shot.sfz: no faults

        """,
    }
  })
}

const example_map: [u8] = embed "../example/piano.sfz"
const example_inventory: [u8] = embed "../example/recordings.csv"
const example_report: [u8] = embed "../example/report.txt"

test "the README's example" with scenarios {
  with_studio(() => {
    write_file("example/piano.sfz", example_map)
    write_file("example/recordings.csv", example_inventory)
    expect run_command("-i example/recordings.csv example/piano.sfz")
      == CommandResult { exit_code: 1, stdout: example_report.utf8_lossy() }
  })
}
