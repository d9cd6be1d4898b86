// MIDI's numbers, and the names of its keys.

// A key, a velocity or a pedal position.
pub type Midi = Int where 0 <= it <= 127

const note_names: List<Text> = ["C", "C#", "D", "D#", "E", "F", "F#", "G", "G#", "A", "A#", "B"]

// Middle C, which is key 60, is C4.
pub fn key_name(key: Midi) -> Text { "{note_names[key % 12]}{key / 12 - 1}" }

// Reads a key's number or its name, such as 61, C#4 or db4.
pub fn parse_key(text: Str) -> Midi? {
  if text.to_int() is some(number) { return Midi.of(number) }
  natural = try note_names.find(text.first_bytes(1).upper_ascii())
  (accidental, octave_at) = match try text.get(1) {
    '#' => (1, 2)
    'b' | 'B' => (-1, 2)
    else => (0, 1)
  }

  octave = try (try text.slice(octave_at, text.size)).to_int()
  if not (-1 <= octave <= 9) { return none }
  Midi.of((octave + 1) * 12 + natural + accidental)
}
