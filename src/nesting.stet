// How a map's headers nest: what a section inherits, and which headers have lost their regions.
import ./articulations { Declaration }
import ./opcodes { Inherited }
import ./sfz { Section }

// The headers that regions inherit from, from the widest.
pub type Level = global | master | group

// A header is open until the next one that's at least as wide. If it gives sw_last, it has a
// `pending` declaration until a region comes under it.
data OpenHeader { level: Level, settings: Inherited, pending: Declaration? }

pub type Nesting {
  defaults: Inherited,
  headers: List<OpenHeader> = [],  // From the widest.
  lost_headers: List<Declaration> = [],
}

pub fn Nesting.new(take defaults: Inherited) -> Nesting { Nesting { defaults } }

// What a section inherits from the open headers.
pub fn Nesting.inherited(self) -> Inherited { @headers.last()?.settings else @defaults }

// Closes the headers at this level and below it.
pub fn Nesting.close(edit self, level: Level) {
  while @headers.last() is some(last) and Int(last.level) >= Int(level) {
    if last.pending is some(lost) { @lost_headers.push(lost) }
    _ = @headers.pop()
  }
}

// `settings` are all that the header has, including those that it inherits.
pub fn Nesting.open(edit self, level: Level, section: Section, take settings: Inherited) {
  pending: Declaration? = if section.settings.any(setting => setting.name == "sw_last") {
    Declaration { section: section.position, line: section.line, switching: settings.switching }
  } else {
    none
  }

  @headers.push(OpenHeader { level, settings, pending })
}

// Notes that every open header has a region under it.
pub fn Nesting.add_region(edit self) {
  for edit header in @headers { header.pending = none }
}

// Ends the map, and returns the headers that give sw_last but had no region, in no special order.
pub fn Nesting.finish(take self) -> List<Declaration> {
  @close(:global)
  take @lost_headers
}
