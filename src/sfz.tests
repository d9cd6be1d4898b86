fn outline(text: Str) -> Text {
  parse(text, _ => false)
    .map(section => {
      settings = section.settings.map(setting => " {setting.line}:{setting.name}=[{setting.value}]")
      "{section.line}:<{section.header}>{settings.join("")}"
    })
    .join(" ")
}

test "settings belong to the header before them, on any line" {
  expect outline("<group>lovel=1\n\thivel=64<region> sample=Soft hits/F#4 é.wav  key=66")
    == "1:<group> 1:lovel=[1] 2:hivel=[64] 2:<region> 2:sample=[Soft hits/F#4 é.wav] 2:key=[66]"
}

test "comments are skipped, and lines keep their numbers" {
  expect outline("// <group> /*\n<region> /* key=1\n// */ key=2 // key=3") == "2:<region> 3:key=[2]"
}

test "any editor's line endings and byte-order mark are read" {
  expect outline("\u{FEFF}// piano{each("\n", "\r\n", "\r")}<region>") == "2:<region>"
}

test "what isn't SFZ is refused, with its line" {
  bad = each(
    "<region",
    "/* open",
    "key 60",
    "volume=3 key = 60",
    "volume=3 Key=60",
    "#define $A 1",
    `volume=3 #include "a.sfz"`,
  )
  expect outline("<group>\n{bad}") fails Mistake { line: 2, .. }
}

expect outline("key=60") fails Mistake { line: 1, message: "key comes before any header" }

type Piece = header | number | file_name

table Gap       | text: Str                | line_breaks: Int {
  space         | " "                      | 0
  tabs          | "\t\t"                   | 0
  unix          | "\n"                     | 1
  windows       | " \r\n"                  | 1
  old_mac       | "\r "                    | 1
  line_comment  | "// <group> key=1 /*\n"  | 1
  short_comment | "/* key=1 // */"         | 0
  long_comment  | "/* <group>\n\nkey=1 */" | 2
}

test "no layout loses a setting, adds one or moves it to another line" (
  pieces: List<(Gap, Piece)>,
) {
  var text = "<global>", expected = "1:<global>", line = 1
  for (gap, piece) in pieces {
    (written, shown) = match piece {
      :header => ("<region>", "<region>")
      :number => ("hikey=60", "hikey=[60]")
      :file_name => ("sample=soft hits/F#4 2.wav", "sample=[soft hits/F#4 2.wav]")
    }

    line += gap.line_breaks
    text.add("{gap.text}{written}")
    expected.add(" {line}:{shown}")
  }

  expect outline(text) == expected
}
