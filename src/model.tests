// A slow checker that tries every strike in turn. It's written from SPEC.md and NOTES.md, and has
// to share no code with the real one.
import ./drawing { DrawnMap, Header, Recording, axis_names }

// `values` has the key, the velocity and the pedal's position. `articulation` is its name.
pub data Blow { values: [Int; 3], turn: Int, articulation: Text }

// A switch's name is as the report gives it from the key's number on, such as "(24) Arco".
pub data Articulation { name: Text, switch: Int?, range: Extent }

// How the report's line about a region starts. Where that differs between the strikes of one range,
// the most severe is printed.
pub data Blame { line: Int, start: Text, severity: Int }

// Each fault's title, and the regions that cause it.
pub type Faults = Map<Text, List<Blame>>

type Settings = Map<Text, Text>
pub type Extent = List<(Int, Int)>

const no_rise = (0, 0)
const no_fall = (127, 127)

data Axis { span: (Int, Int), rise: (Int, Int), fall: (Int, Int) }

data Region {
  line: Int,
  axes: List<Axis>,
  position: Int,
  length: Int,
  layer: Text,
  sample: Text,
  is_release: Bool,
  recording: Recording?,
  settings: Settings,
}

// Going back from a section, each wider header than any so far is an ancestor.
fn lineage(map: DrawnMap, at: Size) -> List<Size> {
  var found = List<Size>(), widest = Header.all.size
  for earlier, section in reverse map.sections[..at + 1] {
    if Int(section.header) >= widest { continue }
    widest = Int(section.header)
    found.push(earlier)
  }

  found
}

fn inherited(map: DrawnMap, at: Size) -> Settings {
  var settings = Settings()
  for ancestor in lineage(map, at) {
    for (name, value) in reverse map.sections[ancestor].settings {
      meant: List<Text> = if name == "key" { ["lokey", "hikey", "pitch_keycenter"] } else { [name] }
      for each_name in meant {
        if not settings.has(each_name) { settings[each_name] = value }
      }
    }
  }

  settings
}

fn number(settings: Settings, name: Str, otherwise: Int) -> Int {
  text = settings.get(name) else return otherwise
  text.to_int() else panic("{name} is drawn as a whole number")
}

fn ends(settings: Settings, prefix: Str, axis: Str, low: Int, high: Int) -> (Int, Int) {
  (number(settings, "{prefix}lo{axis}", low), number(settings, "{prefix}hi{axis}", high))
}

fn regions_of(map: DrawnMap) -> List<Region> {
  var regions = List<Region>()
  for at, section in map.sections {
    if section.header != :region { continue }
    settings = inherited(map, at)
    file = settings["sample"].trim_prefix("./")
    regions.push(Region {
      line: at + 2,
      axes: axis_names.map(name => Axis {
        span: ends(settings, "", name, 0, 127),
        rise: ends(settings, "xfin_", name, 0, 0),
        fall: ends(settings, "xfout_", name, 127, 127),
      }),
      position: number(settings, "seq_position", 1),
      length: number(settings, "seq_length", 1),
      layer: settings.get("check_layer") else "main",
      sample: Map.of_pairs(map.control)["default_path"] + settings["sample"],
      is_release: settings.get("trigger") is some(trigger) and trigger != "attack",
      recording: map.recordings().first_where(recording => recording.file == file),
      settings,
    })
  }

  regions
}

fn key_of(settings: Settings, name: Str) -> Int? { (try settings.get(name)).to_int() }

// The settings of each region, and of each header that gives sw_last and is no region's ancestor.
fn switch_settings(map: DrawnMap) -> List<Settings> {
  var ancestors = Set<Size>(), found = List<Settings>()
  for at, section in map.sections {
    if section.header == :region { ancestors.extend(lineage(map, at)) }
  }

  for at, section in map.sections {
    is_lost = not ancestors.has(at) and section.settings.any(((name, _)) => name == "sw_last")
    if section.header == :region or is_lost { found.push(inherited(map, at)) }
  }

  found
}

// Returns them in the order that they're reported.
pub fn articulations(map: DrawnMap) -> List<Articulation> {
  given = switch_settings(map)
  control = Map.of_pairs(map.control)
  range = axis_names.map(name => ends(control, "check_", name, 0, 127))
  var found = List<Articulation>(), starts_switched = false
  for key in 0..=127 {
    own = given.filter(settings => key_of(settings, "sw_last") == key)
    if own.is_empty() { continue }
    var articulation = Articulation { name: "({key})", switch: key, range }
    for settings in reverse own {
      if settings.get("sw_label") is some(label) and label != "" {
        articulation.name = "({key}) {label}"
      }

      (low, high) = articulation.range[0]
      articulation.range[0] = ends(settings, "check_", "key", low, high)
    }

    found.push(articulation)
    if given.any(settings => key_of(settings, "sw_default") == key) { starts_switched = true }
  }

  if not starts_switched {
    found.insert(0, Articulation { name: "before any switch", switch: none, range })
  }

  found
}

// Every humanizing setting that's written anywhere in the map, in alphabetical order, and then any
// loop points that are left to the audio.
pub fn unchecked(map: DrawnMap) -> List<Text> {
  written = map.control + map.sections.flat_map(section => section.settings)
  names: List<Text> = ["delay_random", "offset_random", "pitch_random"]
  var found = names.filter(name => written.any(setting => setting.0 == name))
  loops = regions_of(map).filter(region => region.is_looped())
  if not loops.all(
    region => region.settings.has("loop_start") and region.settings.has("loop_end")
  ) {
    found.push("stored loop points")
  }

  found
}

fn is_between(value: Int, span: (Int, Int)) -> Bool { span.0 <= value <= span.1 }

fn Region.is_started(self, blow: Blow) -> Bool {
  blow.turn % @length == @position % @length
    and every at, axis in @axes { is_between(blow.values[at], axis.span) }
}

// How far up a fade the level is, `steps` from its quiet end.
fn gain(steps: Int, width: Int) -> F64 {
  if steps >= width { 1.0 } else if steps <= 0 { 0.0 } else { F64(steps) / F64(width) }
}

fn Axis.gain(self, value: Int) -> F64 {
  gain(value - @rise.0, @rise.1 - @rise.0) * gain(@fall.1 - value, @fall.1 - @fall.0)
}

fn Region.is_heard(self, blow: Blow) -> Bool {
  @is_started(blow) and every at, axis in @axes { axis.gain(blow.values[at]) > 0.0 }
}

fn Axis.hands_over(self, next: Axis, value: Int) -> Bool {
  leads =
    (@rise == no_rise or @rise.0 < next.rise.0) and (next.fall == no_fall or @fall.1 < next.fall.1)
  @fall != no_fall
    and next.rise != no_rise
    and (is_between(value, @fall) or is_between(value, next.rise))
    and (leads or any step in @fall.0..@fall.1 { @trades_with(next, step) })
}

// From this value to the one above, this region only falls and the next only rises.
fn Axis.trades_with(self, next: Axis, step: Int) -> Bool {
  @rise.1 <= step and next.rise.0 <= step < next.rise.1 and step < next.fall.0
}

fn Region.clashes(self, other: Region, blow: Blow) -> Bool {
  for at, axis in @axes {
    (theirs, value) = (other.axes[at], blow.values[at])
    if axis.hands_over(theirs, value) or theirs.hands_over(axis, value) { return false }
  }

  @line != other.line and @layer == other.layer and @is_release == other.is_release
}

// Nothing changes from one of these values until the next, so each stands for those in between.
pub fn steps(map: DrawnMap, axis: Size) -> List<Int> {
  var values: List<Int> = [if axis == 1 { 1 } else { 0 }]
  for value in map.lowest[axis]..=min(map.lowest[axis] + 4, 127) { values.push_unique(value) }
  if axis == 0 {
    for key in map.switches.flat_map(switch => [switch, switch + 1]) { values.push_unique(key) }
  }

  values
}

// Rotations of two and three takes repeat after six strikes, and the seventh starts them again.
fn every_blow(map: DrawnMap, articulation: Text) -> List<Blow> {
  var blows = List<Blow>()
  for key in steps(map, 0) {
    for velocity in steps(map, 1) {
      for pedal in steps(map, 2) {
        for turn in 1..=7 {
          blows.push(Blow { values: [key, velocity, pedal], turn, articulation })
        }
      }
    }
  }

  blows
}

pub fn check(map: DrawnMap) -> List<(Blow, Faults)> {
  articulations(map).flat_map(articulation => check_articulation(map, articulation))
}

fn check_articulation(map: DrawnMap, articulation: Articulation) -> List<(Blow, Faults)> {
  entire_map = regions_of(map)
  switches = switch_settings(map).filter_map(settings => key_of(settings, "sw_last"))
  regions =
    entire_map.filter(region => [none, articulation.switch].has(key_of(region.settings, "sw_last")))
  range = articulation.range
  blows = every_blow(map, articulation.name)
  declared = blows.filter(blow => is_inside(blow, range))
  releases = regions.filter(region => region.is_release)
  release_extents = layer_extents(releases, declared)
  var extents = layer_extents(regions.filter(region => not region.is_release), declared)
  for region in entire_map {
    if not region.is_release and is_whole_layer(region.layer, entire_map) {
      extents[region.layer] = range
    }
  }

  blows.map(blow => {
    var faults = Faults()
    for region in regions {
      if not region.is_started(blow) { continue }
      for (title, why) in region.defects() { region.blame(edit faults, title, why) }
      if switches.has(blow.values[0]) and region.is_heard(blow) {
        region.blame(edit faults, "switch clash", "")
      }
    }

    if is_inside(blow, range) { add_heard_faults(edit faults, regions, extents, blow) }
    for layer, extent in release_extents {
      is_heard = releases.any(region => region.layer == layer and region.is_heard(blow))
      if is_inside(blow, extent) and not is_heard { faults["release hole in layer {layer}"] = [] }
    }

    (blow, faults)
  })
}

fn is_whole_layer(layer: Str, regions: [Region]) -> Bool {
  for region in regions {
    if region.layer == layer and region.settings.get("check_whole") is some(answer) {
      return answer == "yes"
    }
  }

  layer == "main"
}

fn is_inside(blow: Blow, extent: Extent) -> Bool {
  every at, span in extent { is_between(blow.values[at], span) }
}

// The lowest and highest value on each axis at which these regions are heard, for each layer.
fn layer_extents(regions: [Region], blows: [Blow]) -> Map<Text, Extent> {
  var extents = Map<Text, Extent>()
  for blow in blows {
    for region in regions {
      if not region.is_heard(blow) { continue }
      edit extent = extents.get_or_insert(region.layer, List.filled(3, (127, 0)))
      for at, value in blow.values {
        extent[at] = (min(extent[at].0, value), max(extent[at].1, value))
      }
    }
  }

  extents
}

fn add_heard_faults(
  edit faults: Faults,
  regions: [Region],
  extents: Map<Text, Extent>,
  blow: Blow,
) {
  heard = regions.filter(region => region.is_heard(blow))
  notes = heard.filter(region => not region.is_release)
  if notes.is_empty() { faults["hole"] = [] }
  for layer, extent in extents {
    if is_inside(blow, extent) and notes.size > 0 and notes.all(note => note.layer != layer) {
      faults["hole in layer {layer}"] = []
    }
  }

  for region in heard {
    if heard.any(other => region.clashes(other, blow)) { region.blame(edit faults, "overlap", "") }

    stretch = region.stretch(blow.values[0])
    if stretch.abs() > number(region.settings, "check_stretch", 3) {
      distance = stretch.abs().with_noun("semitone", "semitones")
      why = " reaches {distance} {if stretch < 0 { "below" } else { "above" }}"
      region.blame(edit faults, "overstretched", why, severity: stretch.abs())
    }
  }
}

fn Region.blame(self, edit faults: Faults, title: Str, why: Str, severity: Int = 0) {
  blame = Blame { line: @line, start: "line {@line}: {@sample}{why}", severity }
  faults.get_or_insert(title, []).push(blame)
}

// Every frame at which one of its notes might start.
fn Region.starts(self) -> List<Int> {
  offset = number(@settings, "offset", 0)
  List.filled_by(number(@settings, "offset_random", 0) + 1, further => offset + further)
}

// The faults that a region has wherever it's started, and why.
fn Region.defects(self) -> List<(Text, Text)> {
  var found = List<(Text, Text)>()
  offset = number(@settings, "offset", 0)
  match @recording?.frames {
    none => found.push(("missing recording", " isn't in the inventory"))
    some(0) => found.push(("missing recording", " has no frames"))
    some(frames) => if frames <= offset {
      found.push(
        ("nothing to play", " starts at frame {offset}, but its last frame is {frames - 1}")
      )
    } else if @starts().any(start => start >= frames or start >= number(@settings, "end", 1000)) {
      found.push(("nothing to play", " can start at frame "))
    }
  }

  if @loop_defect() is some(why) { found.push(("bad loop", why)) }
  if @has_wrong_pitch() { found.push(("wrong pitch", " is recorded at ")) }
  found
}

fn Region.is_looped(self) -> Bool {
  match @settings.get("loop_mode") {
    some(mode) => mode.starts_with("loop_")
    none => @settings.has("loop_start") or @settings.has("loop_end")
  }
}

fn Region.loop_defect(self) -> Text? {
  if not @is_looped() { return none }

  // A recording that isn't listed could be longer than any loop.
  last_frame = F64(@recording?.frames else 1000) - 1.0
  (offset, stop) = (F64(number(@settings, "offset", 0)), F64(number(@settings, "end", 1000)))
  start = @settings.get("loop_start")?.to_float() else 0.0
  end = @settings.get("loop_end")?.to_float() else min(last_frame, stop)
  is_whole = start == start.floor() and end == end.floor()
  if not (is_whole and 0.0 <= start < end <= last_frame) { return " loops " }
  if stop < end {
    return " loops to frame {end}, but playing ends at frame {stop}"
  }

  if offset > end {
    return " loops to frame {end}, but playing starts at frame {offset}"
  }

  if @starts().any(frame => F64(frame) > end) {
    return " loops to frame {end}, but playing can start at frame "
  }

  none
}

fn Region.root(self, recorded: Int) -> Int {
  if @settings.get("pitch_keycenter") == "sample" { return recorded }
  number(@settings, "pitch_keycenter", 60)
}

// How many semitones the recording is raised. A noise isn't said to be raised at all.
fn Region.stretch(self, key: Int) -> Int {
  recording = @recording else return 0
  recorded = recording.pitch else return 0
  var cents = (key - @root(recorded)) * number(@settings, "pitch_keytrack", 100)
    + 100 * number(@settings, "transpose", 0)
    + number(@settings, "tune", 0)

  var semitones = 0
  while cents.abs() > 50 {
    semitones += cents.sign()
    cents -= 100 * cents.sign()
  }

  semitones
}

fn Region.has_wrong_pitch(self) -> Bool {
  recording = @recording else return false
  recorded = recording.pitch else return false
  root = @root(recorded)
  root != recorded
    and number(@settings, "pitch_keytrack", 100) != 0
    and recorded + @stretch(root) != root
}

test "the drawn maps have every kind of fault, and some have none" {
  var seen = Set<Text>()
  for seed in u32(0)..200 {
    titles = check(drawing.draw(seed)).flat_map(((_, faults)) => faults.keys())
    if titles.is_empty() { seen.add("none") } else { seen.extend(titles) }
  }

  expect seen.keys().sorted() == [
    "bad loop",
    "hole",
    "hole in layer main",
    "hole in layer room",
    "missing recording",
    "none",
    "nothing to play",
    "overlap",
    "overstretched",
    "release hole in layer main",
    "release hole in layer room",
    "wrong pitch",
  ]
}

test "the maps with switches have clashes, and some with several articulations have no faults" {
  var seen = Set<Text>()
  for seed in u32(0)..200 {
    map = drawing.draw_switched(seed)
    titles = check(map).flat_map(((_, faults)) => faults.keys())
    if titles.is_empty() and articulations(map).size > 1 { seen.add("none") }
    seen.extend(titles)
  }

  expect seen.has("switch clash") and seen.has("none") and seen.size == 13
}

test "humanizing keeps a drawn map's faults, and adds only late starts and unreached loops" {
  var added = Set<Text>()
  for seed in u32(0)..100 {
    map = drawing.draw(seed)
    humanized = check(map.humanized(seed))
    for at, (_, faults) in check(map) {
      (before, after) = (Set.of(faults.keys()), Set.of(humanized[at].1.keys()))
      expect after.has_all(before)
      added.add_all(after.difference(before))
    }
  }

  expect added.keys().sorted() == ["bad loop", "nothing to play"]
}
