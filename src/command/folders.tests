// Where the names in maps and inventories lead.
import server/scenarios { CommandResult, run_command, write_file }
import ../main { blames, make_link, with_studio, write_map }

test "the piano's recording doesn't stand in for the harp's" with scenarios {
  with_studio(() => {
    write_file("studio.csv", "file,frames,pitch\nC4.wav,1000,C4\npiano/C4.wav,1000,C4\n")
    write_map("piano/map.sfz", (60, 60), "<region> sample=C4.wav key=60")
    write_map("harp/map.sfz", (60, 60), "<region> sample=C4.wav key=60")
    expect run_command("-i studio.csv piano/map.sfz harp/map.sfz") == CommandResult {
      exit_code: 1,
      stdout: """
        piano/map.sfz: 1 region, checked on key C4 (60), velocity 1-127
        piano/map.sfz: no faults
        harp/map.sfz: 1 region, checked on key C4 (60), velocity 1-127
          missing recording: key C4 (60), velocity 1-127
            line 2: C4.wav isn't in the inventory
        harp/map.sfz: 1 fault

        """,
    }
  })
}

test "names may step up a folder, or be absolute" with scenarios {
  with_studio(() => {
    write_file(
      "grand/samples/list.csv",
      "file,frames,pitch\nclose/C4.wav,1000,C4\n../../common/D4.wav,1000,D4\nD:/Library/Ds4.wav,1000,D#4\n",
    )
    write_map("grand/maps/piano.sfz", (60, 63), """
      <region> sample=D:\\Library\\Ds4.wav key=63
      <control> default_path=../samples/
      <region> sample=close\\C4.wav key=60
      <region> sample=close/Cs4.wav key=61
      <region> sample=../../common/D4.wav key=62
      """)
    expect run_command("-i grand/samples/list.csv grand/maps/piano.sfz") == CommandResult {
      exit_code: 1,
      stdout: """
        grand/maps/piano.sfz: 4 regions, checked on keys C4 to D#4 (60-63), velocity 1-127
          missing recording: key C#4 (61), velocity 1-127
            line 5: ../samples/close/Cs4.wav isn't in the inventory
        grand/maps/piano.sfz: 1 fault

        """,
    }
  })
}

test "two rows that lead to one place are refused" with scenarios {
  with_studio(() => {
    write_file("studio.csv", "file,frames,pitch\nC4.wav,1000,C4\nold/../C4.wav,500,C4\n")
    write_map("piano.sfz", (60, 60), "<region> sample=C4.wav key=60")
    expect run_command("-i studio.csv piano.sfz") == CommandResult {
      exit_code: 2,
      stderr: "mapcheck: studio.csv:3: old/../C4.wav is listed twice\n",
    }
  })
}

test "an instrument in a linked folder has its recordings" with scenarios {
  with_studio(() => {
    write_file("/drive/piano/map.sfz", "<region> sample=a.wav")
    write_file("studio/inv.csv", "file,frames,pitch\npiano/a.wav,1000,\n")
    make_link("studio/piano", "/drive/piano")
    expect run_command("-i studio/inv.csv studio/piano/map.sfz").exit_code == 0
  })
}

test ".. steps up from where a link leads" with scenarios {
  with_studio(() => {
    write_file("/drive/samples/b.wav", "")
    write_file("piano/map.sfz", "<region> sample=samples/../a.wav")
    write_file("studio.csv", "file,frames,pitch\npiano/a.wav,1000,\n")
    make_link("piano/samples", "/drive/samples")
    expect blames(run_command("-i studio.csv piano/map.sfz"))
      == ["line 1: samples/../a.wav isn't in the inventory"]
  })
}
