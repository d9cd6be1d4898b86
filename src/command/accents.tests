// The hint that a missing recording is listed with its accents encoded differently.
import server/scenarios { CommandResult, run_command, write_file }
import ../main { blames, make_link, with_studio, write_map }

test "a recording that's listed with its accents encoded differently is missing, and says why"
    with scenarios {
  with_studio(() => {
    write_file(
      "inv.csv",
      """
        file,frames,pitch
        Flu\u{308}gel.wav,96000,
        B\u{FC}hne/d.wav,96000,
        """,
    )
    write_map("piano.sfz", (60, 60), """
      <region> key=60 sample=Fl\u{FC}gel.wav
      <region> key=62 sample=Bu\u{308}hne/d.wav
      <region> key=64 sample=Flugel.wav
      <region> key=66 sample=room/Fl\u{FC}gel.wav
      <region> key=68 sample=Flu\u{308}gel.wav
      """)
    expect run_command("-i inv.csv piano.sfz") == CommandResult {
      exit_code: 1,
      stdout: """
        piano.sfz: 5 regions, checked on key C4 (60), velocity 1-127
          missing recording: key C4 (60), velocity 1-127
            line 2: Fl\u{FC}gel.wav isn't in the inventory, which has it with its accents encoded differently
          missing recording: key D4 (62), velocity 1-127
            line 3: Bu\u{308}hne/d.wav isn't in the inventory, which has it with its accents encoded differently
          missing recording: key E4 (64), velocity 1-127
            line 4: Flugel.wav isn't in the inventory
          missing recording: key F#4 (66), velocity 1-127
            line 5: room/Fl\u{FC}gel.wav isn't in the inventory
        piano.sfz: 4 faults

        """,
    }
  })
}

table Spelling | text: Str  | is_accented: Bool {
  composed     | "\u{FC}"   | true
  decomposed   | "u\u{308}" | true
  plain        | "u"        | false
}

// A recording's folder and its own name each have a letter that may be spelled in any way.
data Spelled { folder: Spelling, file: Spelling }

type Layout = side_by_side | map_in_folder | inventory_in_folder | linked | map_in_linked_folder

test "accents are blamed exactly if they're all that keeps a row from matching" (
  row: Spelled,
  wanted: Spelled,
) with scenarios {
  layout = each(Layout.all)
  (row_folder, map_folder) = ("B{row.folder.text}hne", "B{wanted.folder.text}hne")
  (row_file, map_file) = ("Fl{row.file.text}gel.wav", "Fl{wanted.file.text}gel.wav")
  (inventory, listed) = match layout {
    :inventory_in_folder => ("{row_folder}/inv.csv", row_file)
    else => (Text("inv.csv"), "{row_folder}/{row_file}")
  }

  (map, sample) = match layout {
    :map_in_folder => ("{map_folder}/map.sfz", map_file)
    :map_in_linked_folder => (Text("/drive/map.sfz"), map_file)
    else => (Text("map.sfz"), "{map_folder}/{map_file}")
  }

  // A map in the linked folder doesn't spell that folder's name at all.
  var pairs: List<(Spelling, Spelling)> = [(row.file, wanted.file)]
  if layout != :map_in_linked_folder { pairs.push((row.folder, wanted.folder)) }
  missing = "line 1: {sample} isn't in the inventory"
  expected: List<Text> = if pairs.all(((ours, theirs)) => ours == theirs) {
    []
  } else if pairs.all(((ours, theirs)) => ours.is_accented == theirs.is_accented) {
    ["{missing}, which has it with its accents encoded differently"]
  } else {
    [missing]
  }

  with_studio(() => {
    if layout is :linked | :map_in_linked_folder { make_link(row_folder, "/drive") }
    write_file(inventory, "file,frames,pitch\n{listed},1000,\n")
    write_file(map, "<region> sample={sample}")
    run = run_command("-i {inventory} {map}")
    expect blames(run) == expected and run.exit_code == expected.size
  })
}
