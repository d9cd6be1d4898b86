fn outline(text: Str) -> Text {
  parse(text)
    .map(section => {
      settings = section.settings.map(setting => " {setting.line}:{setting.name}=[{setting.value}]")
      "{section.line}:<{section.header}>{settings.join("")}"
    })
    .join(" ")
}

test "settings belong to the header before them, on any line" {
  expect outline("<group>lovel=1\n\thivel=64<region> sample=Soft hits/F#4 é.wav  key=66")
    == "1:<group> 1:lovel=[1] 2:hivel=[64] 2:<region> 2:sample=[Soft hits/F#4 é.wav] 2:key=[66]"
}

test "comments are skipped, and lines keep their numbers" {
  expect outline("// <group> /*\n<region> /* key=1\n// */ key=2 // key=3") == "2:<region> 3:key=[2]"
}

test "any editor's line endings and byte-order mark are read" {
  expect outline("\u{FEFF}// piano{each("\n", "\r\n", "\r")}<region>") == "2:<region>"
}

test "what isn't SFZ is refused, with its line" {
  bad = each(
    "<region",
    "/* open",
    "key 60",
    "volume=3 key = 60",
    "volume=3 Key=60",
    "#define $A 1",
    `volume=3 #include "a.sfz"`,
  )
  expect outline("<group>\n{bad}") fails Mistake { line: 2, .. }
}

expect outline("key=60") fails Mistake { line: 1, message: "key comes before any header" }
