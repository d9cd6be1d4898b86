// The studio's inventory of recordings.
import csv
import ./accents
import ./input { Mistake }
import ./links { Finder }
import ./midi { Midi }
import ./places { Place }

pub type Frames = Int where it >= 0

// A noise or a drum has no pitch.
pub data Recording { frames: Frames, pitch: Midi? }

pub type Inventory {
  by_place: Map<Place, Recording>,
  pub readonly respellings: Set<Place>,  // Only for accents.stet.
}

pub fn Inventory.get(self, file: Place) -> Recording? { @by_place.get(file) }

pub fn Inventory.pitch(self, file: Place) -> Midi? { (try @get(file)).pitch }

// Reads CSV that has the columns file, frames and pitch, and perhaps others. Its files count from
// `folder`.
pub fn parse(text: Str, folder: Place) -> Inventory {
  parse_rows(text, folder) catch csv.ParseError(error) {
    fail Mistake { line: error.line, message: "{error.kind.message()}" }
  }
}

fn parse_rows(text: Str, folder: Place) -> Inventory {
  var rows = csv.named_reader(text, ',')
  rows.rename_columns(name => name.trim().lower_ascii())
  (file_at, frames_at, pitch_at) =
    (column(rows, "file"), column(rows, "frames"), column(rows, "pitch"))

  var listing = Listing {}, respellings = Set<Place>(), finder = Finder.new(folder)
  while rows.next() {
    (line, file) = (rows.line, rows.row[file_at].trim())
    (name, place) = (places.tidy(file), finder.locate(file))
    if name.is_empty() { fail Mistake { line, message: "the file has no name" } }
    destination = Destination { place, as_written: folder.as_written(file) }
    row = Row { line, frames: rows.row[frames_at].trim(), pitch: rows.row[pitch_at].trim() }
    if not listing.add(destination, row) {
      fail Mistake { line, message: "{name} is listed twice" }
    }

    respellings.extend(accents.respellings(edit finder, file, place))
  }

  Inventory { by_place: take listing.by_place, respellings }
}

// Where a row's name leads, and where it would if no link in it were followed.
data Destination { place: Place, as_written: Place }

// The rows that have been read so far.
data Listing { by_place: Map<Place, Recording> = Map(), destinations: Set<Destination> = Set() }

// Returns false if the row is listed twice. That's so if an earlier row has its place, unless the
// two only meet through a link, and agree.
fn Listing.add(edit self, take destination: Destination, row: Row) -> Bool {
  place = destination.place
  if not @destinations.add(destination) { return false }
  recording = row.recording()
  @by_place.get_or_insert(place, recording) == recording
}

// A row's cells, other than its file. They're only read if it isn't plainly a repeat.
data Row { line: Int, frames: Str, pitch: Str }

fn Row.recording(self) -> Recording {
  Recording { frames: parse_frames(@frames, @line), pitch: parse_pitch(@pitch, @line) }
}

fn column(rows: csv.Reader, name: Str) -> Size {
  rows.names.find(name) else fail Mistake { line: rows.line, message: "no column is named {name}" }
}

fn parse_frames(cell: Str, line: Int) -> Frames {
  if cell.to_int() is some(frames) and frames >= 0 { return frames }
  fail Mistake { line, message: "frames must be a whole number from 0 up, and not \"{cell}\"" }
}

fn parse_pitch(cell: Str, line: Int) -> Midi? {
  if cell.is_empty() { return none }
  if midi.parse_key(cell) is some(key) { return key }
  fail Mistake {
    line,
    message: "pitch must be blank or a key such as 60 or C4, and not \"{cell}\"",
  }
}
