// The studio's inventory of recordings.
import csv
import ./accents
import ./input { Mistake }
import ./links { Finder }
import ./midi { Midi }
import ./places { Place }

pub type Frames = Int where it >= 0

// A noise or a drum has no pitch.
pub data Recording { frames: Frames, pitch: Midi? }

pub type Inventory {
  by_place: Map<Place, Recording>,
  pub readonly respellings: Set<Place>,  // Only for accents.stet.
}

pub fn Inventory.get(self, file: Place) -> Recording? { @by_place.get(file) }

pub fn Inventory.pitch(self, file: Place) -> Midi? { (try @get(file)).pitch }

// Reads CSV that has the columns file, frames and pitch, and perhaps others. Its files count from
// `folder`.
pub fn parse(text: Str, folder: Place) -> Inventory {
  parse_rows(text, folder) catch csv.ParseError(error) {
    fail Mistake { line: error.line, message: "{error.kind.message()}" }
  }
}

fn parse_rows(text: Str, folder: Place) -> Inventory {
  var rows = csv.named_reader(text, ',')
  rows.rename_columns(name => name.trim().lower_ascii())
  (file_at, frames_at, pitch_at) =
    (column(rows, "file"), column(rows, "frames"), column(rows, "pitch"))

  var by_place = Map<Place, Recording>(), respellings = Set<Place>(), finder = Finder.new(folder)
  var spellings = Set<(Place, Place)>()  // Where each row leads, with links and without.
  while rows.next() {
    line = rows.line
    file = rows.row[file_at].trim()
    (name, place) = (places.tidy(file), finder.locate(file))
    if name.is_empty() { fail Mistake { line, message: "the file has no name" } }
    if not spellings.add((place, folder.as_written(file))) { fail listed_twice(name, line) }
    recording = Recording {
      frames: parse_frames(rows.row[frames_at].trim(), line),
      pitch: parse_pitch(rows.row[pitch_at].trim(), line),
    }

    // Two rows that only meet through a link count as one if they agree.
    if by_place.get_or_insert(place, recording) != recording { fail listed_twice(name, line) }
    respellings.extend(accents.respellings(edit finder, file, place))
  }

  Inventory { by_place, respellings }
}

fn listed_twice(name: Str, line: Int) -> Mistake {
  Mistake { line, message: "{name} is listed twice" }
}

fn column(rows: csv.Reader, name: Str) -> Size {
  rows.names.find(name) else fail Mistake { line: rows.line, message: "no column is named {name}" }
}

fn parse_frames(cell: Str, line: Int) -> Frames {
  if cell.to_int() is some(frames) and frames >= 0 { return frames }
  fail Mistake { line, message: "frames must be a whole number from 0 up, and not \"{cell}\"" }
}

fn parse_pitch(cell: Str, line: Int) -> Midi? {
  if cell.is_empty() { return none }
  if midi.parse_key(cell) is some(key) { return key }
  fail Mistake {
    line,
    message: "pitch must be blank or a key such as 60 or C4, and not \"{cell}\"",
  }
}
