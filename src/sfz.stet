// Splits SFZ text into its sections and their settings, without knowing what any of them mean.
import ./input { Mistake }

pub data Setting { line: Int, name: Text, value: Text }

// A header such as `<group>`, and the settings up to the next one.
pub data Section { position: Size, line: Int, header: Text, settings: List<Setting> = [] }

const name_letters = ascii_set_where(c => c is 'a'..='z' | '0'..='9' | '_')

// A later word with a stray = cuts a value short. If `is_free_text` holds of that value's setting,
// the refusal names it too.
pub fn parse(text: Str, is_free_text: fn(Setting) -> Bool) -> List<Section> {
  var sections = List<Section>()
  plain = text.trim_prefix("\u{FEFF}").replace("\r\n", "\n").replace("\r", "\n")
  for index, line in without_comments(plain).lines() {
    add_line(edit sections, line, index + 1, is_free_text)
  }

  sections
}

// Keeps the line breaks inside comments, so that lines keep their numbers.
fn without_comments(text: Str) -> Text {
  var kept = "", rest = text
  loop {
    (before, after) = rest.cut('/')
    kept.add(before)
    rest = after else return kept
    if rest.starts_with("/") {
      kept.add("\n")
      rest = rest.cut('\n').1 else return kept
    } else if rest.strip_prefix("*") is some(inside) {
      (comment, some(beyond)) = inside.cut_text("*/")
        else fail Mistake { line: kept.count("\n") + 1, message: "a comment isn't closed by */" }
      kept.add(" " + "\n".repeat(comment.count("\n")))
      rest = beyond
    } else {
      kept.add("/")
    }
  }
}

fn add_line(edit sections: List<Section>, text: Str, line: Int, is_free_text: fn(Setting) -> Bool) {
  var rest = text.trim()
  while not rest.is_empty() {
    if starts_directive(rest) {
      fail Mistake { line, message: "#define and #include aren't supported" }
    }

    if rest.strip_prefix("<") is some(inside) {
      (header, some(beyond)) = inside.cut('>')
        else fail Mistake { line, message: "a header isn't closed by >" }
      sections.push(Section { position: sections.size, line, header })
      rest = beyond.trim_start()
    } else if starts_setting(rest) and rest.cut('=') is (name, some(beyond)) {
      edit section = sections.last()
        else fail Mistake { line, message: "{name} comes before any header" }
      size = value_size(beyond)
      section.settings.push(Setting { line, name, value: beyond.first_bytes(size).trim() })
      rest = beyond.last_bytes(beyond.size - size).trim_start()
    } else {
      var message = "expected <header> or name=value, but found {rest}"
      if sections.last()?.settings.last() is some(last)
          and last.line == line
          and is_free_text(last) {
        message.add(" after {last.name}={last.value}")
      }

      fail Mistake { line, message }
    }
  }
}

fn starts_directive(text: [u8]) -> Bool {
  text.starts_with("#define") or text.starts_with("#include")
}

fn starts_setting(text: [u8]) -> Bool {
  name_size = text.skip(0, name_letters)
  name_size > 0 and text.get(name_size) == '='
}

// A value such as a file's name may have spaces, so it runs up to the next header, or the next word
// that has an equals sign.
fn value_size(text: [u8]) -> Size {
  var last_space: Size? = none
  for at, byte in text {
    if byte == '<' or starts_directive(text[at..]) { return at }
    if byte == '=' and last_space is some(end) { return end }
    if byte.is_space() { last_space = at }
  }

  text.size
}
