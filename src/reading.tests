// Reads the faults back from a printed report, and panics at anything else.
import ./model { Blow }

// `spans` has the keys, the velocities and the pedal's positions. `blames` are the lines below it.
pub data Range {
  title: Text,
  spans: [(Int, Int); 3],
  takes: (Int, Int),
  cycle: Int,
  only_in: Text? = none,  // An articulation's name, as the model gives it.
  blames: List<Text> = [],
}

pub fn Range.has(self, blow: Blow) -> Bool {
  (@only_in is none or @only_in == blow.articulation)
    and @takes.0 <= (blow.turn - 1) % @cycle + 1 <= @takes.1
    and every at, span in @spans { span.0 <= blow.values[at] <= span.1 }
}

// Whether `next` begins just after this range in some articulation, and is the same in every other
// way.
pub fn Range.could_join(self, next: Range) -> Bool {
  (ours, theirs) = (@spans[..] + [@takes], next.spans[..] + [next.takes])
  (@title, @cycle) == (next.title, next.cycle)
    and (@only_in is none or next.only_in is none or @only_in == next.only_in)
    and [0, 1, 2, 3].count(at => ours[at] != theirs[at]) == 1
    and any at, span in ours { span.1 + 1 == theirs[at].0 }
}

// Returns the name and the declared keys on a line such as "  checked with switch C1 (24): key …".
pub fn switch(line: Str) -> (Text, (Int, Int)) {
  found = range(line.strip_prefix("  checked with switch ") else panic("not a switch: {line}"))
  (found.title.cut(' ').1 else panic("no key: {line}"), found.spans[0])
}

// Takes the lines between a report's switches and its last line.
pub fn ranges(lines: [Str]) -> List<Range> {
  var found = List<Range>()
  for line in lines {
    if line.strip_prefix("    ") is some(blame) {
      found[found.size - 1].blames.push(blame)
    } else {
      found.push(range(line.strip_prefix("  ") else panic("not a fault: {line}")))
    }
  }

  found
}

fn range(line: Str) -> Range {
  (title, some(place)) = line.cut_text(": ") else panic("no title: {line}")
  var found = Range { title, spans: [(0, 127); 3], takes: (1, 1), cycle: 1 }
  for part in place.split_text(", ") {
    match part.words().list() {
      ["key", _, keys] | ["keys", _, "to", _, keys] =>
        found.spans[0] = span(keys.trim_chars(brackets))
      ["velocity", velocities] => found.spans[1] = span(velocities)
      ["pedal", "up"] => found.spans[2] = (0, 63)
      ["pedal", "down"] => found.spans[2] = (64, 127)
      ["pedal", "at", positions] => found.spans[2] = span(positions)
      ["take" | "takes", takes, "of", cycle] =>
        (found.takes, found.cycle) = (span(takes), number(cycle))
      ["before", "any", "switch"] => found.only_in = part
      ["switch", key, ..] => found.only_in = part.trim_prefix("switch {key} ")
      else => panic("not a range: {line}")
    }
  }

  found
}

const brackets = ascii_set("()")

fn span(text: Str) -> (Int, Int) {
  (low, high) = text.cut('-')
  (number(low), number(high else low))
}

fn number(text: Str) -> Int { text.to_int() else panic("not a number: {text}") }
