// Reads a map into regions that each have all of their inherited settings.
import ./accents
import ./articulations { Articulation, Declaration, Switching }
import ./input { Mistake }
import ./links { Finder }
import ./loops { Loop, Playback }
import ./midi { Midi }
import ./nesting { Level, Nesting }
import ./opcodes { Bounds, Control, Inherited }
import ./pitches { Semitones, Tuning }
import ./places { Place }
import ./sfz
import ./voices { Response, Voice }
import ./zones { Area, Span, Takes }

pub data Region {
  section: Size,  // Its position among the map's sections.
  line: Int,
  sample: Text,              // The recording's name, as the map gives it.
  place: Place,              // Where that leads.
  respellings: List<Place>,  // Only for accents.stet.
  switching: Switching,
  voice: Voice,
  tuning: Tuning,
  playback: Playback,
  played_loop: Loop?,
}

fn Region.declaration(self) -> Declaration {
  Declaration { section: @section, line: @line, switching: @switching }
}

// `check_whole` is none if none of the layer's regions has that setting.
pub data Layer { name: Text, check_whole: Bool? = none }

// Whether the layer's notes have to cover all of the declared range.
pub fn Layer.is_whole(self) -> Bool { @check_whole else (@name == opcodes.main_layer) }

fn Layer.declare(edit self, is_whole: Bool, line: Int) {
  if @check_whole is some(earlier) and earlier != is_whole {
    fail Mistake { line, message: "layer {@name} has both check_whole=yes and check_whole=no" }
  }

  @check_whole = is_whole
}

pub type Instrument {
  pub readonly range: Area,  // As <control> declares it.
  pub readonly regions: List<Region>,
  pub readonly layers: List<Layer>,
  pub readonly lost_headers: List<Declaration>,  // Those that give sw_last, but have no region.
  pub readonly articulations: List<Articulation>,
  pub readonly unchecked: Set<Text>,  // What the report names as not checked, such as pan.
}
  claim are_well_formed(@regions, @layers)
  claim articulations.are_complete(@articulations, declarations_of(@regions, @lost_headers))
  claim every listed in @articulations {
    articulations.is_declared(
      listed.range,
      listed.switch,
      declarations_of(@regions, @lost_headers),
      @range,
    )
  }

// An instrument that's still being read, so that its articulations aren't known yet.
type Draft {
  range: Area = zones.playable,
  regions: List<Region> = [],
  layers: List<Layer> = [],
  unchecked: Set<Text> = Set(),
}
  claim are_well_formed(@regions, @layers)

// No two regions can be taken for one, and no layer goes unlisted. Every region can be struck, so a
// fault in it has a range to be reported on.
spec fn are_well_formed(regions: [Region], layers: [Layer]) -> Bool {
  every at, region in regions {
    region.voice.region == at
      and region.voice.layer < layers.size
      and region.voice.velocities.span.high >= 1
  }
}

// Every region has its say on the switches, and so does every header that has lost its regions.
spec fn declarations_of(regions: [Region], lost_headers: [Declaration]) -> [Declaration] {
  regions.map(region => Declaration {
    section: region.section,
    line: region.line,
    switching: region.switching,
  }) + lost_headers
}

pub spec fn Instrument.declarations(self) -> [Declaration] {
  declarations_of(@regions, @lost_headers)
}

// `folder` is the one that the map is in.
pub fn parse(
  text: Str,
  folder: Place,
  max_stretch: Semitones = pitches.default_max_stretch,
) -> Instrument {
  var headers = Nesting.new(Inherited { tuning: Tuning { max_stretch } })
  var control = Control {}, draft = Draft {}, finder = Finder.new(folder)
  for section in sfz.parse(text, opcodes.is_free_text) {
    match section.header {
      "control" => {
        for setting in section.settings {
          if not control.apply(setting) { draft.ignore(setting, section) }
        }

        draft.range = declared_range(control, section.line)
      }
      "region" => {
        settings = draft.inherit(headers.inherited(), section)
        draft.add_region(settings, edit finder, control.default_path, section)
        headers.add_region()
      }
      "curve" => {
        // The settings that would use a curve are all refused, so its shape doesn't matter.
        draft.unchecked.add("<curve>")
        for setting in section.settings {
          if not opcodes.defines_curve(setting) { draft.ignore(setting, section) }
        }
      }
      else => {
        level = Level.from_name(section.header)
          else fail Mistake { line: section.line, message: "<{section.header}> isn't supported" }
        headers.close(level)
        headers.open(level, section, draft.inherit(headers.inherited(), section))
      }
    }
  }

  draft.finish(headers.finish())
}

fn Draft.finish(take self, take lost_headers: List<Declaration>) -> Instrument {
  var declarations = @regions.map(region => region.declaration()) + lost_headers
  declarations.sort_by_int(given => given.section)
  found = articulations.of(declarations, @range)
  Draft { range, regions, layers, unchecked } = take self
  Instrument { range, regions, layers, lost_headers, articulations: found, unchecked }
}

fn Draft.inherit(edit self, take parent: Inherited, section: sfz.Section) -> Inherited {
  var settings = parent
  for setting in section.settings {
    if not settings.apply(setting) { @add_unchecked(setting, section, edit settings.playback) }
  }

  settings
}

// No region inherits from <control> or <curve>, so whatever the setting would change is dropped.
fn Draft.ignore(edit self, setting: sfz.Setting, section: sfz.Section) {
  var dropped = Playback {}
  @add_unchecked(setting, section, edit dropped)
}

fn Draft.add_unchecked(
  edit self,
  setting: sfz.Setting,
  section: sfz.Section,
  edit playback: Playback,
) {
  opcodes.apply_unchecked(setting, section.header, edit playback)
  @unchecked.add(setting.name)
}

fn Draft.add_region(
  edit self,
  settings: Inherited,
  edit finder: Finder,
  default_path: Str,
  section: sfz.Section,
) {
  line = section.line
  if settings.sample.is_empty() { fail Mistake { line, message: "the region has no sample" } }
  if settings.velocities.high == 0 { fail Mistake { line, message: "hivel=0 can't be struck" } }
  (position, cycle) = (settings.seq_position, settings.seq_length)
  if position > cycle {
    fail Mistake { line, message: "seq_position={position} is above seq_length={cycle}" }
  }

  playback = settings.playback
  if playback.end is some(end) and playback.offset >= end {
    fail Mistake { line, message: "offset={playback.offset} isn't before end={end}" }
  }

  layer = @layers.find_where(known => known.name == settings.layer) else @layers.size
  if layer == @layers.size { @layers.push(Layer { name: settings.layer }) }
  if settings.check_whole is some(is_whole) { @layers[layer].declare(is_whole, line) }

  voice = Voice {
    region: @regions.size,
    layer,
    trigger: settings.trigger,
    keys: response(settings.keys, "key", line),
    velocities: response(settings.velocities, "vel", line),
    pedal: response(settings.pedal, "cc64", line),
    takes: Takes { first: position, last: position, cycle },
  }

  sample = default_path + settings.sample
  place = finder.locate(sample)
  @regions.push(Region {
    section: section.position,
    line,
    sample,
    place,
    respellings: accents.respellings(edit finder, sample, place),
    switching: settings.switching,
    voice,
    tuning: settings.tuning,
    playback,
    played_loop: settings.played_loop(),
  })
}

fn declared_range(control: Control, line: Int) -> Area {
  Area {
    keys: ordered_span(control.low_key, control.high_key, "check_", "key", line),
    velocities: ordered_span(control.low_velocity, control.high_velocity, "check_", "vel", line),
    pedal: zones.full_span,
  }
}

fn response(bounds: Bounds, suffix: Str, line: Int) -> Response {
  rise = ordered_span(bounds.fade_in_low, bounds.fade_in_high, "xfin_", suffix, line)
  fall = ordered_span(bounds.fade_out_low, bounds.fade_out_high, "xfout_", suffix, line)
  Response {
    span: ordered_span(bounds.low, bounds.high, "", suffix, line),
    fade_in: if rise.high > 0 { rise } else { none },
    fade_out: if fall.low < 127 { fall } else { none },
  }
}

// `prefix` and `suffix` are what comes around lo and hi in the two settings' names.
fn ordered_span(low: Midi, high: Midi, prefix: Str, suffix: Str, line: Int) -> Span {
  if low > high {
    fail Mistake { line, message: "{prefix}lo{suffix}={low} is above {prefix}hi{suffix}={high}" }
  }

  Span { low, high }
}
