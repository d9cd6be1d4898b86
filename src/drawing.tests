// Draws small maps at random, for comparing the checker with the model.
import random { Rng }

// From the widest to the narrowest.
pub type Header = global | master | group | region

pub type Settings = List<(Text, Text)>

pub data Section { header: Header, settings: Settings }

// The map's first line is its <control>, and each section has a line after that.
pub data DrawnMap {
  // On each axis, settings use four values from this one on, so that regions often meet.
  lowest: List<Int>,
  control: Settings,
  sections: List<Section>,
  switches: List<Int> = [],  // The keys that its sw_last and sw_default choose among.
}

pub data Recording { file: Text, frames: Int, pitch: Int? }

// What one map's sections choose among. They can inherit these in any order without being refused.
data Palette { layers: List<Settings>, parts: List<Settings> }

pub const axis_names: List<Text> = ["key", "vel", "cc64"]

pub fn draw(seed: u32) -> DrawnMap {
  var rng = random.new(seed)
  lowest = [[0, 59, 124], [1, 62, 124], [0, 62, 124]].map(choices => choices[rng.below(3)])
  keys = if rng.chance(0.7) { (lowest[0], lowest[0] + 3) } else { draw_pair(edit rng, lowest[0]) }
  var control = pair("check_", "key", keys) + one(edit rng, "default_path", ["kit/", `kit\`])
  if rng.chance(0.5) {
    control.append(pair("check_", "vel", draw_pair(edit rng, lowest[1])))
  }

  palette = Palette { layers: draw_layers(edit rng), parts: draw_parts(edit rng) }
  var sections: List<Section> = [draw_section(edit rng, :global, lowest, palette)]
  is_tiny = rng.chance(0.3)  // Few larger maps are clean, or have only one fault.
  for _ in 0..if is_tiny { rng.between(1, 2) } else { rng.below(16) } {
    header = Header.all[rng.weighted([1.0, 2.0, 3.0, 12.0]) else panic("the weights are positive")]
    sections.push(draw_section(edit rng, header, lowest, palette))
  }

  DrawnMap { lowest, control, sections }
}

const flawless: List<Section> = [
  Section { header: :global, settings: [("sample", "noise.wav")] },
  Section { header: :region, settings: [] },
]

// Adds key switches to a drawn map. Some lie among its notes, and some well away from them.
pub fn draw_switched(seed: u32) -> DrawnMap {
  var map = draw(seed), rng = random.new(~seed)
  if rng.chance(0.2) { map.sections = flawless }  // Then only its switches can give it faults.
  lowest = map.lowest[0]
  map.switches = if rng.chance(0.5) { [24, 25, 27] } else { [24, lowest + 1, lowest + 2] }
  if rng.chance(0.7) {
    map.sections[0].settings = pair("", "key", (lowest, lowest + 3)) + map.sections[0].settings
  }

  default = map.switches[rng.below(3)]
  ranges = map.switches.map(_ => draw_declared_ends(edit rng, map))
  for edit section in map.sections {
    if rng.chance(0.3) { section.settings.push(("sw_default", "{default}")) }
    if rng.chance(0.3) {
      section.settings.append(one(edit rng, "sw_label", ["", "Arco", "Long bow"]))
    }

    if rng.chance(0.5) { continue }
    at = rng.below(3)
    section.settings.push(("sw_last", "{map.switches[at]}"))
    if section.header == :region and rng.chance(0.5) { section.settings.append(ranges[at]) }
  }

  if rng.chance(0.4) {
    map.sections = map.sections.flat_map(section => copies(section, map.switches[..2]))
  }

  // Only a header that has no regions can declare keys without handing them on to another switch.
  if rng.chance(0.3) {
    at = rng.below(3)
    settings: Settings = [("sw_last", "{map.switches[at]}")]
    map.sections.push(Section { header: Header.all[rng.below(3)], settings: settings + ranges[at] })
  }

  map
}

// Adds humanizing settings to some of a map's sections, and keeps its lines where they are.
pub fn DrawnMap.humanized(self, seed: u32) -> DrawnMap {
  var map = copy self, rng = random.new(seed ^ 0x5555_5555)
  map.control.append(draw_humanizing(edit rng))
  for edit section in map.sections { section.settings.append(draw_humanizing(edit rng)) }
  map
}

fn draw_humanizing(edit rng: Rng) -> Settings {
  match rng.below(6) {
    0 => one(edit rng, "pitch_random", ["0", "7.5", "50"])
    1 => one(edit rng, "delay_random", ["0", "0.012", "1"])
    2 | 3 | 4 => [("offset_random", "{rng.below(11)}")]
    else => []
  }
}

// Gives each switch its own copy of a region that names none, so that articulations are often
// alike.
fn copies(section: Section, switches: [Int]) -> List<Section> {
  if section.header != :region or section.settings.any(((name, _)) => name == "sw_last") {
    return [section]
  }

  switches.map(key => Section { ..section, settings: section.settings + [("sw_last", "{key}")] })
}

// One end is only given without the other if it can't run backward against <control>'s.
fn draw_declared_ends(edit rng: Rng, map: DrawnMap) -> Settings {
  (low, high) = draw_pair(edit rng, map.lowest[0])
  match rng.below(3) {
    0 => [("check_lokey", "{map.lowest[0]}")]
    1 => [("check_hikey", "{map.lowest[0] + 3}")]
    else => pair("check_", "key", (low, high))
  }
}

pub fn DrawnMap.text(self) -> Text {
  var text = "<control>{written(@control)}\n"
  for section in @sections {
    text.add("<{section.header.name}>{written(section.settings)}\n")
  }

  text
}

// lost.wav is never listed.
pub fn DrawnMap.recordings(self) -> List<Recording> {
  [
    Recording { file: "a.wav", frames: 10, pitch: @lowest[0] + 1 },
    Recording { file: "b.wav", frames: 5, pitch: @lowest[0] + 3 },
    Recording { file: "noise.wav", frames: 10, pitch: none },
    Recording { file: "empty.wav", frames: 0, pitch: @lowest[0] },
  ]
}

pub fn DrawnMap.inventory(self) -> Text {
  var text = "file,frames,pitch\n"
  for recording in @recordings() {
    pitch = recording.pitch.map(key => "{key}") else ""
    text.add("kit/{recording.file},{recording.frames},{pitch}\n")
  }

  text
}

fn written(settings: Settings) -> Text {
  settings.map(((name, value)) => " {name}={value}").join("")
}

// Returns the settings that choose main, and those that choose room. Both have check_whole or
// neither does, so that no region inherits the other layer's and gets the map refused.
fn draw_layers(edit rng: Rng) -> List<Settings> {
  var layers: List<Settings> = [[("check_layer", "main")], [("check_layer", "room")]]
  if rng.chance(0.5) {
    for edit layer in layers { layer.append(one(edit rng, "check_whole", ["yes", "no"])) }
  }

  layers
}

// Either every offset comes with a later end, or none does.
fn draw_parts(edit rng: Rng) -> List<Settings> {
  has_ends = rng.chance(0.5)
  [0, 4, 5, 9, 10].map(offset => {
    var part: Settings = [("offset", "{offset}")]
    if has_ends { part.push(("end", "{rng.between(offset + 1, 11)}")) }
    part
  })
}

fn draw_section(edit rng: Rng, header: Header, lowest: [Int], palette: Palette) -> Section {
  var settings = Settings()
  if header == :global {
    settings = one(edit rng, "sample", ["a.wav", "noise.wav"])
    if rng.chance(0.8) { settings.push(("pitch_keycenter", "{lowest[0] + 1}")) }
  }

  for _ in 0..rng.below(if header == :region { 8 } else { 4 }) {
    settings.append(match rng.below(10) {
      0 | 1 => draw_pitch(edit rng, lowest[0] + rng.below(4))
      2 | 3 => draw_playback(edit rng, palette.parts)
      else => draw_timing(edit rng, lowest, palette.layers)
    })
  }

  Section { header, settings }
}

fn draw_pitch(edit rng: Rng, key: Int) -> Settings {
  match rng.below(7) {
    0 => [("key", "{key}")]
    1 => one(edit rng, "pitch_keycenter", ["{key}", "sample"])
    2 => [("transpose", "{rng.between(-2, 2)}")]
    3 => one(edit rng, "tune", ["-151", "-150", "-51", "-50", "0", "49", "50", "51", "100"])
    4 => one(edit rng, "pitch_keytrack", ["-100", "0", "50", "100", "200"])
    else => [("check_stretch", "{rng.below(3)}")]
  }
}

fn draw_playback(edit rng: Rng, parts: [Settings]) -> Settings {
  points = ["-1", "0", "1", "3", "4", "4.0", "4.5", "5", "9", "10"]
  match rng.below(8) {
    0 => one(edit rng, "loop_start", points)
    1 | 2 => one(edit rng, "loop_end", points)
    3 => one(edit rng, "loop_mode", ["no_loop", "one_shot", "loop_continuous", "loop_sustain"])
    4 => parts[rng.below(parts.size)]
    5 => one(edit rng, "sample", ["empty.wav", "lost.wav", "A.wav"])
    else => one(edit rng, "sample", ["a.wav", "b.wav", "./b.wav", "noise.wav"])
  }
}

// Settings that depend on each other are drawn together, so that no map is refused.
fn draw_timing(edit rng: Rng, lowest: [Int], layers: [Settings]) -> Settings {
  axis = rng.below(3)
  (name, (low, high)) = (axis_names[axis], draw_pair(edit rng, lowest[axis]))
  length = rng.between(1, 3)
  match rng.below(10) {
    0 => pair("", name, (low, high))
    1 => pair("", name, if rng.chance(0.5) { (0, high) } else { (low, 127) })
    2 => pair("xfin_", name, (low, high))
    3 => pair("xfout_", name, (low, high))
    4 => pair("xfin_", name, (lowest[axis], low)) + pair("xfout_", name, (high, lowest[axis] + 3))
    5 | 6 => [("seq_length", "{length}"), ("seq_position", "{rng.between(1, length)}")]
    7 | 8 => layers[[0, 1, 1][rng.below(3)]]
    else => one(edit rng, "trigger", ["attack", "release", "release_key"])
  }
}

fn draw_pair(edit rng: Rng, lowest: Int) -> (Int, Int) {
  (a, b) = (lowest + rng.below(4), lowest + rng.below(4))
  (min(a, b), max(a, b))
}

fn pair(prefix: Str, axis: Str, ends: (Int, Int)) -> Settings {
  [("{prefix}lo{axis}", "{ends.0}"), ("{prefix}hi{axis}", "{ends.1}")]
}

fn one(edit rng: Rng, name: Str, values: [Str]) -> Settings {
  [(name, values[rng.below(values.size)])]
}
