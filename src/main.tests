// These tests run the real main on a simulated machine. This file has the command line and the exit
// codes, and the studio that the tests in command/ use too. Those have a file for each subject.
import file_details
import server/scenarios { CommandResult, main_host, run_command, write_file }

const studio_inventory = """
  file,frames,pitch
  a.wav,1000,C4
  c.wav,96000,60
  d.wav,96000,62
  e.wav,96000,64
  snare1.wav,30000,
  snare2.wav,30000,
  noise.wav,1000,
  empty.wav,0,
  """

pub fn with_studio(scene: fn()) {
  scenarios.run(main, autostart: false, () => {
    write_file("studio.csv", studio_inventory)
    write_file("good.sfz", "<control> check_lokey=60 check_hikey=60 <region> sample=a.wav")
    write_file("empty.sfz", "")
    scene()
  })
}

// Writes a map whose first line declares `keys`, so that `rest` begins on line 2.
pub fn write_map(name: Str, keys: (Int, Int), rest: Str) {
  write_file(name, "<control> check_lokey={keys.0} check_hikey={keys.1}\n{rest}")
}

// Writes a map of the keys C4 to D4. Line 2 is a <group> on those keys that also has `settings`,
// and `rest` begins on line 3.
pub fn write_group(name: Str, settings: Str, rest: Str) {
  write_map(name, (60, 62), "<group> lokey=60 hikey=62 {settings}\n{rest}")
}

pub fn make_link(at: Str, target: Str) {
  write_file("{at}.txt", "")  // This makes the link's folder.
  main_host().edit_disk(disk => {
    with Fs, Disk, FileInfo, FileControl = edit disk {
      file_details.make_symlink(system.any_path(target), system.any_path(at))
    }
  })
}

// Returns the lines that blame a region.
pub fn blames(run: CommandResult) -> List<Text> {
  run.stdout.lines().filter_map(line => line.strip_prefix("    ")).map(line => Text(line))
}

const good_report =
  "good.sfz: 1 region, checked on key C4 (60), velocity 1-127\ngood.sfz: no faults\n"

const empty_report = """
  empty.sfz: 0 regions, checked on keys C-1 to G9 (0-127), velocity 1-127
    hole: keys C-1 to G9 (0-127), velocity 1-127
  empty.sfz: 1 fault

  """

test "a clean map exits with 0" with scenarios {
  with_studio(() => {
    expect run_command("-i studio.csv good.sfz") == CommandResult { stdout: good_report }
  })
}

test "a fault in any map exits with 1" with scenarios {
  with_studio(() => {
    expect run_command("-i studio.csv empty.sfz good.sfz")
      == CommandResult { exit_code: 1, stdout: empty_report + good_report }
  })
}

test "a map that can't be checked exits with 2, and the rest are still checked" with scenarios {
  with_studio(() => {
    write_file("typo.sfz", "\n<regoin>")
    write_file(
      "long.sfz",
      [97, 98, 99, 100].map(length => "<region> sample=a.wav seq_length={length}").join("\n"),
    )
    expect run_command("-i studio.csv absent.sfz typo.sfz long.sfz empty.sfz") == CommandResult {
      exit_code: 2,
      stdout: empty_report,
      stderr: """
        mapcheck: absent.sfz: no such file or folder
        mapcheck: typo.sfz:2: <regoin> isn't supported
        mapcheck: long.sfz: the seq_length values on one note need over 1,000,000 strikes to repeat

        """,
    }
  })
}

test "a map and an inventory have to be named" with scenarios {
  with_studio(() => {
    expect run_command(each("good.sfz", "-i studio.csv")).exit_code == 2
  })
}

test "nothing is checked without a usable inventory" with scenarios {
  with_studio(() => {
    expect run_command("-i absent.csv good.sfz")
      == CommandResult { exit_code: 2, stderr: "mapcheck: absent.csv: no such file or folder\n" }
    expect run_command("-i good.sfz good.sfz")
      == CommandResult { exit_code: 2, stderr: "mapcheck: good.sfz:1: no column is named file\n" }
  })
}

const example_map: [u8] = embed "../example/piano.sfz"
const example_inventory: [u8] = embed "../example/recordings.csv"
const example_report: [u8] = embed "../example/report.txt"

test "the example in example/ prints its saved report" with scenarios {
  with_studio(() => {
    write_file("example/piano.sfz", example_map)
    write_file("example/recordings.csv", example_inventory)
    expect run_command("-i example/recordings.csv example/piano.sfz")
      == CommandResult { exit_code: 1, stdout: example_report.utf8_lossy() }
  })
}

const readme: [u8] = embed "../README.md"

test "README.md shows the example's map, inventory and report as they are" {
  expect readme.contains(each(example_map, example_inventory, example_report))
}
