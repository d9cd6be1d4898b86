// What SFZ's settings, which it calls opcodes, mean to the checker.
import ./articulations { Switching }
import ./harmless
import ./input { Mistake }
import ./loops { Loop, Playback }
import ./midi { Midi }
import ./pitches { Tuning }
import ./recordings { Frames }
import ./sfz { Setting }
import ./voices { Trigger }
import ./zones { Take }

const max_seq_length = 100  // This limit is SFZ's.

pub const main_layer = "main"

// The settings under <control>.
pub data Control {
  default_path: Text = "",
  low_key: Midi = 0,
  high_key: Midi = 127,
  low_velocity: Midi = 1,
  high_velocity: Midi = 127,
}

// Returns false for a setting that it leaves to `apply_unchecked`.
pub fn Control.apply(edit self, setting: Setting) -> Bool {
  match setting.name {
    "default_path" => @default_path = setting.value
    "check_lokey" => @low_key = key(setting)
    "check_hikey" => @high_key = key(setting)
    "check_lovel" => @low_velocity = number(setting, 1, 127)
    "check_hivel" => @high_velocity = number(setting, 1, 127)
    else => return false
  }

  true
}

// The six settings that each axis has, with SFZ's defaults.
pub data Bounds {
  low: Midi = 0,
  high: Midi = 127,
  fade_in_low: Midi = 0,
  fade_in_high: Midi = 0,
  fade_out_low: Midi = 127,
  fade_out_high: Midi = 127,
}

fn Bounds.apply(
  edit self,
  setting: Setting,
  suffix: Str,
  parse: fn(Setting) -> Midi fails Mistake,
) -> Bool {
  prefix = setting.name.strip_suffix(suffix) else return false
  match prefix {
    "lo" => @low = parse(setting)
    "hi" => @high = parse(setting)
    "xfin_lo" => @fade_in_low = parse(setting)
    "xfin_hi" => @fade_in_high = parse(setting)
    "xfout_lo" => @fade_out_low = parse(setting)
    "xfout_hi" => @fade_out_high = parse(setting)
    else => return false
  }

  true
}

pub table LoopMode | is_looped: Bool {
  no_loop          | false
  one_shot         | false
  loop_continuous  | true
  loop_sustain     | true
}

// The settings that pass from <global> through <master> and <group> to <region>.
pub data Inherited {
  sample: Text = "",
  layer: Text = main_layer,
  check_whole: Bool? = none,
  switching: Switching = Switching {},
  trigger: Trigger = :attack,
  keys: Bounds = Bounds {},
  velocities: Bounds = Bounds {},
  pedal: Bounds = Bounds {},
  seq_length: Take = 1,
  seq_position: Take = 1,
  tuning: Tuning,
  playback: Playback = Playback {},
  loop_mode: LoopMode? = none,
  loop_start: loops.Point? = none,
  loop_end: loops.Point? = none,
}

// With no loop_mode, giving either point asks for a loop.
pub fn Inherited.played_loop(self) -> Loop? {
  is_looped = @loop_mode?.is_looped else (@loop_start is not none or @loop_end is not none)
  if is_looped { Loop { start: @loop_start, end: @loop_end } } else { none }
}

// Returns false for a setting that it leaves to `apply_unchecked`.
pub fn Inherited.apply(edit self, setting: Setting) -> Bool {
  match setting.name {
    "sample" => @sample = name(setting)
    "check_layer" => @layer = free_text(setting)
    "check_whole" => @check_whole = yes_or_no(setting)
    "sw_last" => @switching.switch = key(setting)
    "sw_default" => @switching.default = key(setting)
    "sw_lokey" => @switching.lowest_switch = key(setting)
    "sw_hikey" => @switching.highest_switch = key(setting)
    "sw_label" => @switching.label = free_text(setting)
    "check_lokey" => @switching.check_lokey = key(setting)
    "check_hikey" => @switching.check_hikey = key(setting)
    "trigger" => @trigger = trigger(setting)
    "seq_length" => @seq_length = number(setting, 1, max_seq_length)
    "seq_position" => @seq_position = number(setting, 1, max_seq_length)
    "offset" => @playback.offset = frame(setting, 0)
    "end" => @playback.end = frame(setting, 1)  // An end of 0 or -1 is how SFZ mutes a region.
    "loop_mode" | "loopmode" => @loop_mode = loop_mode(setting)
    "loop_start" | "loopstart" => @loop_start = loops.parse_point(setting.value)
    "loop_end" | "loopend" => @loop_end = loops.parse_point(setting.value)
    "pitch_keycenter" => @tuning.root = if setting.value == "sample" { none } else { key(setting) }
    "pitch_keytrack" => @tuning.cents_per_key = number(setting, -1200, 1200)
    "transpose" => @tuning.transpose = number(setting, -127, 127)
    "tune" | "pitch" => @tuning.tune = cents(setting)
    "check_stretch" => @tuning.max_stretch = number(setting, 0, 127)
    "key" => {
      @keys.low = key(setting)
      @keys.high = @keys.low
      @tuning.root = @keys.low
    }
    else => return @keys.apply(setting, "key", key)
      or @velocities.apply(setting, "vel", level)
      or @pedal.apply(setting, "cc64", level)
  }

  true
}

// Whether the setting is a curve's number, or one of its points, such as v000.
pub fn defines_curve(setting: Setting) -> Bool {
  setting.name == "curve_index" or setting.name.strip_prefix("v")?.to_u64() is not none
}

// Reads a setting that the report will name as not checked, which any header may have. All but
// offset_random have to be harmless. That one can silence a note, so it's kept in `playback`.
pub fn apply_unchecked(setting: Setting, header: Str, edit playback: Playback) {
  if setting.name == "offset_random" {
    playback.offset_random = frame(setting, 0)
  } else if harmless.values(setting.name) is some(values) {
    if not values.has(setting.value) { fail must_be(setting, values.describe()) }
  } else if harmless.is_label(setting.name) {
    _ = free_text(setting)
  } else {
    message = "{setting.name}={setting.value} isn't supported under <{header}>"
    fail Mistake { line: setting.line, message }
  }
}

// These values are the engineer's own words, so a mistyped setting can run into them unseen.
type FreeText = layer_name | label

fn free_text_kind(setting: Setting) -> FreeText? {
  if setting.name == "check_layer" { return :layer_name }
  if setting.name == "sw_label" or harmless.is_label(setting.name) { :label } else { none }
}

pub fn is_free_text(setting: Setting) -> Bool { free_text_kind(setting) is not none }

// Returns the value, unless it may have swallowed a setting.
fn free_text(setting: Setting) -> Text {
  match free_text_kind(setting) else panic("only a layer's name or a label is free text") {
    :layer_name => layer_name(setting)
    :label => label(setting)
  }
}

fn must_be(setting: Setting, expected: Str) -> Mistake {
  Mistake { line: setting.line, message: "{setting.name}={setting.value} must be {expected}" }
}

fn number(setting: Setting, low: Int, high: Int) -> Int {
  claim if succeeds { low <= result <= high }

  if setting.value.to_int() is some(value) and low <= value <= high { return value }
  fail must_be(setting, "a whole number from {low} to {high}")
}

fn frame(setting: Setting, low: Frames) -> Frames {
  if loops.parse_point(setting.value) is :frame(value) and value >= low { return value }
  fail must_be(setting, "a whole frame number from {low} up")
}

// Some editors write fractions of a cent, which are too small to matter here.
fn cents(setting: Setting) -> pitches.Cents {
  setting.value.to_float()?.round().to_int(-9600, 9600)
    else fail must_be(setting, "a number from -9600 to 9600")
}

fn level(setting: Setting) -> Midi { number(setting, 0, 127) }

fn key(setting: Setting) -> Midi {
  midi.parse_key(setting.value) else fail must_be(setting, "a key from 0 to 127, or C-1 to G9")
}

fn name(setting: Setting) -> Text {
  if setting.value.is_empty() { fail must_be(setting, "given a name") }
  setting.value
}

// Anything more than one word may be a mistyped setting, which would make a new layer.
fn layer_name(setting: Setting) -> Text {
  if setting.value.chars.any(letter => letter == '=' or letter.is_space()) {
    fail must_be(setting, "a name with no = or white space")
  }

  name(setting)
}

fn label(setting: Setting) -> Text {
  if setting.value.has('=') { fail must_be(setting, "a label with no =") }
  setting.value
}

fn yes_or_no(setting: Setting) -> Bool {
  match setting.value {
    "yes" => true
    "no" => false
    else => fail must_be(setting, "yes or no")
  }
}

fn trigger(setting: Setting) -> Trigger {
  match setting.value {
    "attack" => :attack
    "release" | "release_key" => :release
    else => fail must_be(setting, "attack, release or release_key")
  }
}

fn loop_mode(setting: Setting) -> LoopMode {
  LoopMode.from_name(setting.value)
    else fail must_be(setting, "no_loop, one_shot, loop_continuous or loop_sustain")
}
