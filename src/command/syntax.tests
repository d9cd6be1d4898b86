// How a map is written, and the typos that mustn't pass.
import server/scenarios { CommandResult, run_command, write_file }
import ../main { with_studio, write_group, write_map }

test "a region whose header was lost after a curve is never called clean" with scenarios {
  with_studio(() => {
    write_file(
      "lost.sfz",
      """
        <control> check_lokey=60 check_hikey=60 <region> sample=a.wav
        <curve> curve_index=7 v000=0 v127=1
        sample=lost.wav key=61
        """,
    )
    expect run_command("-i studio.csv lost.sfz") == CommandResult {
      exit_code: 2,
      stderr: "mapcheck: lost.sfz:3: sample=lost.wav isn't supported under <curve>\n",
    }
  })
}

test "a setting that has lost its = doesn't make a new layer" with scenarios {
  with_studio(() => {
    write_group(
      "typo.sfz",
      "",
      """
        <region> sample=c.wav
        <region> sample=noise.wav check_layer=main hivel 60
        """,
    )
    expect run_command("-i studio.csv typo.sfz") == CommandResult {
      exit_code: 2,
      stderr: "mapcheck: typo.sfz:4: check_layer=main hivel 60 must be a name with no = or white space\n",
    }
  })
}

test "a layer's name or a label that may have swallowed a setting is refused" with scenarios {
  with_studio(() => {
    write_group("pasted.sfz", "group_label=soft\u{A0}hivel=60", "<region> sample=c.wav")
    write_group(
      "unseen.sfz",
      "",
      """
        <region> sample=c.wav
        <region> sample=noise.wav check_layer=main\u{A0}
        """,
    )
    write_group(
      "comma.sfz",
      "",
      """
        <region> sample=c.wav
        <region> sample=noise.wav check_layer=main,hivel=60
        """,
    )
    write_group(
      "words.sfz",
      "",
      """
        <region> sample=c.wav
        <group> lokey=60 hikey=62 check_layer=close mic
        <region> sample=noise.wav check_layer=room
        """,
    )
    write_group(
      "switch.sfz",
      "sw_default=24 sw_last=24 sw_label=Arco,hivel=60",
      "<region> sample=c.wav",
    )
    write_group(
      "good.sfz",
      "",
      """
        <region> sample=c.wav
        <group> lokey=60 hikey=62 group_label=Close mic, full volume check_layer=close_mic
        <region> sample=noise.wav
        """,
    )
    expect run_command(
      "-i studio.csv pasted.sfz unseen.sfz comma.sfz words.sfz switch.sfz good.sfz"
    )
      == CommandResult {
        exit_code: 2,
        stdout: """
          good.sfz: 2 regions, checked on keys C4 to D4 (60-62), velocity 1-127
            not checked: group_label
          good.sfz: no faults

          """,
        stderr: """
          mapcheck: pasted.sfz:2: group_label=soft\u{A0}hivel=60 must be a label with no =
          mapcheck: unseen.sfz:4: check_layer=main\u{A0} must be a name with no = or white space
          mapcheck: comma.sfz:4: check_layer=main,hivel=60 must be a name with no = or white space
          mapcheck: words.sfz:4: check_layer=close mic must be a name with no = or white space
          mapcheck: switch.sfz:2: sw_label=Arco,hivel=60 must be a label with no =

          """,
      }
  })
}

test "a label that's cut short by a stray = is named in the refusal" with scenarios {
  with_studio(() => {
    write_map("label.sfz", (60, 60), """
      <region> sample=c.wav key=60 sw_default=24 sw_last=24 sw_label=Long bow,hivel=60
      """)
    expect run_command("-i studio.csv label.sfz") == CommandResult {
      exit_code: 2,
      stderr: "mapcheck: label.sfz:2: expected <header> or name=value, but found bow,hivel=60 after sw_label=Long\n",
    }
  })
}

test "files that were saved on Windows are read, with their comments and aliases" with scenarios {
  with_studio(() => {
    write_file(
      "studio.csv",
      "\u{FEFF}Pitch,File,Mic,Frames\r\nC4,\"Soft hits/c, close.wav\",close,1000\r\n",
    )
    map = """
      \u{FEFF}// Saved on Windows
      <control> check_lokey=c4 check_hikey=db4 check_lovel=20 check_hivel=100
      /* <region> sample=old.wav
      */ <curve> curve_index=7 v000=0 v127=1
      <group> sample=Soft hits\\c, close.wav lovel=20 hivel=100 // hivel=10
      <region> key=c4 loopmode=loop_sustain loopstart=10 loopend=1000
      <region> lokey=c#4 hikey=c#4 seq_length=3

      """
    write_file("edited.sfz", map.replace("\n", "\r\n"))
    expect run_command("-i studio.csv edited.sfz") == CommandResult {
      exit_code: 1,
      stdout: """
        edited.sfz: 2 regions, checked on keys C4 to C#4 (60-61), velocity 20-100
          hole: key C#4 (61), velocity 20-100, takes 2-3 of 3
          bad loop: key C4 (60), velocity 20-100
            line 6: Soft hits\\c, close.wav loops to frame 1000, but its last frame is 999
          not checked: <curve>
        edited.sfz: 2 faults

        """,
    }
  })
}
