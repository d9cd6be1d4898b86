// A slow checker that tries every strike in turn. It's written from SPEC.md and NOTES.md, and has
// to share no code with the real one.
import ./drawing { DrawnMap, Header, axis_names }

// `values` has the key, the velocity and the pedal's position.
pub data Blow { values: [Int; 3], turn: Int }

// A fault's title, and the lines of the regions that cause it.
pub type Faults = Map<Text, List<Int>>

type Settings = Map<Text, Text>

const no_rise = (0, 0)
const no_fall = (127, 127)

data Axis { span: (Int, Int), rise: (Int, Int), fall: (Int, Int) }

data Region {
  line: Int,
  axes: List<Axis>,
  position: Int,
  length: Int,
  layer: Text,
  is_release: Bool,
  settings: Settings,
}

// Going back from a section, each wider header than any so far is an ancestor.
fn inherited(map: DrawnMap, at: Size) -> Settings {
  var settings = Settings(), widest = Header.all.size
  for section in reverse map.sections[..at + 1] {
    if Int(section.header) >= widest { continue }
    widest = Int(section.header)
    for (name, value) in reverse section.settings {
      if not settings.has(name) { settings[name] = value }
    }
  }

  settings
}

fn number(settings: Settings, name: Str, otherwise: Int) -> Int {
  text = settings.get(name) else return otherwise
  text.to_int() else panic("{name} is drawn as a whole number")
}

fn ends(settings: Settings, prefix: Str, axis: Str, low: Int, high: Int) -> (Int, Int) {
  (number(settings, "{prefix}lo{axis}", low), number(settings, "{prefix}hi{axis}", high))
}

fn regions_of(map: DrawnMap) -> List<Region> {
  var regions = List<Region>()
  for at, section in map.sections {
    if section.header != :region { continue }
    settings = inherited(map, at)
    regions.push(Region {
      line: at + 2,
      axes: axis_names.map(name => Axis {
        span: ends(settings, "", name, 0, 127),
        rise: ends(settings, "xfin_", name, 0, 0),
        fall: ends(settings, "xfout_", name, 127, 127),
      }),
      position: number(settings, "seq_position", 1),
      length: number(settings, "seq_length", 1),
      layer: settings.get("check_layer") else "main",
      is_release: settings.get("trigger") is some(trigger) and trigger != "attack",
      settings,
    })
  }

  regions
}

fn is_between(value: Int, span: (Int, Int)) -> Bool { span.0 <= value <= span.1 }

fn Region.is_started(self, blow: Blow) -> Bool {
  blow.turn % @length == @position % @length
    and every at, axis in @axes { is_between(blow.values[at], axis.span) }
}

// How far up a fade the level is, `steps` from its quiet end.
fn gain(steps: Int, width: Int) -> F64 {
  if steps >= width { 1.0 } else if steps <= 0 { 0.0 } else { F64(steps) / F64(width) }
}

fn Axis.gain(self, value: Int) -> F64 {
  gain(value - @rise.0, @rise.1 - @rise.0) * gain(@fall.1 - value, @fall.1 - @fall.0)
}

fn Region.is_heard(self, blow: Blow) -> Bool {
  @is_started(blow) and every at, axis in @axes { axis.gain(blow.values[at]) > 0.0 }
}

fn Axis.hands_over(self, next: Axis, value: Int) -> Bool {
  @fall != no_fall
    and next.rise != no_rise
    and (@rise == no_rise or @rise.0 < next.rise.0)
    and (next.fall == no_fall or @fall.1 < next.fall.1)
    and (is_between(value, @fall) or is_between(value, next.rise))
}

fn Region.clashes(self, other: Region, blow: Blow) -> Bool {
  for at, axis in @axes {
    (theirs, value) = (other.axes[at], blow.values[at])
    if axis.hands_over(theirs, value) or theirs.hands_over(axis, value) { return false }
  }

  @line != other.line and @layer == other.layer and @is_release == other.is_release
}

// Nothing changes from one of these values until the next, so each stands for those in between.
pub fn steps(map: DrawnMap, axis: Size) -> List<Int> {
  var values: List<Int> = [if axis == 1 { 1 } else { 0 }]
  for value in map.lowest[axis]..=min(map.lowest[axis] + 4, 127) { values.push_unique(value) }
  values
}

// Rotations of two and three takes repeat after six strikes, and the seventh starts them again.
fn every_blow(map: DrawnMap) -> List<Blow> {
  var blows = List<Blow>()
  for key in steps(map, 0) {
    for velocity in steps(map, 1) {
      for pedal in steps(map, 2) {
        for turn in 1..=7 { blows.push(Blow { values: [key, velocity, pedal], turn }) }
      }
    }
  }

  blows
}

pub fn check(map: DrawnMap) -> List<(Blow, Faults)> {
  regions = regions_of(map)
  control = Map.of_pairs(map.control)
  range = axis_names.map(name => ends(control, "check_", name, 0, 127))
  every_blow(map).map(blow => {
    var faults = Faults()
    for region in regions {
      if region.is_started(blow) and region.settings["sample"] == "lost.wav" {
        faults.get_or_insert("missing recording", []).push(region.line)
      }
    }

    if every at, span in range { is_between(blow.values[at], span) } {
      add_heard_faults(edit faults, map, regions, blow)
    }

    (blow, faults)
  })
}

fn add_heard_faults(edit faults: Faults, map: DrawnMap, regions: [Region], blow: Blow) {
  heard = regions.filter(region => region.is_heard(blow))
  if heard.all(region => region.is_release) { faults["hole"] = [] }
  for region in heard {
    if heard.any(other => region.clashes(other, blow)) {
      faults.get_or_insert("overlap", []).push(region.line)
    }

    if region.settings["sample"] == "a.wav" and blow.values[0] != map.lowest[0] + 1 {
      faults.get_or_insert("overstretched", []).push(region.line)
    }
  }
}
