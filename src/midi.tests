expect key_name(0) == "C-1"
expect key_name(21) == "A0"
expect key_name(127) == "G9"

test "a key has a number, and a name in either case" {
  expect parse_key(each("61", "C#4", "c#4", "Db4", "db4")) == 61
  expect parse_key("b3") == 59
  expect parse_key("bb3") == 58
}

test "every key's name reads back" {
  for key in 0..=127 { expect parse_key(key_name(key)) == key }
}

test "what isn't on a MIDI keyboard is refused" {
  expect parse_key(each("", "128", "-1", "G#9", "Cb-1", "H4", "C", "C#", "é4", "60.5")) is none
  expect parse_key("C9223372036854775807") is none
}
