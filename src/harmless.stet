// The settings that the checker may ignore, since they can't silence a note or choose a region.
//
// Whatever isn't listed here gets a map refused, so a setting that nobody thought of can't pass.

pub type Values = one_of(List<Text>) | at_least(F64) | between(F64, F64)

// Returns the values at which a setting is harmless, or none for a label or an unknown setting.
pub fn values(name: Str) -> Values? {
  match name {
    // The least of each of these is about 80 dB down.
    "volume" | "group_volume" | "master_volume" | "global_volume" => :at_least(-80.0)
    "amplitude" | "group_amplitude" | "master_amplitude" | "global_amplitude" => :at_least(0.01)
    "ampeg_sustain" => :at_least(0.01)
    "set_cc7" | "set_cc11" => :between(2.0, 127.0)  // MIDI's volume and expression.

    // More of these is quieter. The limits are SFZ's.
    "ampeg_attack" => :between(0.0, 100.0)
    "rt_decay" => :between(0.0, 200.0)

    // Below 0, this turns the hardest strikes down, as far as silence.
    "amp_veltrack" => :between(0.0, 100.0)
    "amp_random" => :between(0.0, 24.0)
    "amp_velcurve_0" => :between(0.0, 1.0)  // Velocity 0 is never struck.
    "ampeg_hold" | "ampeg_decay" | "ampeg_release" => :at_least(0.0)
    "ampeg_start" | "loop_crossfade" => :at_least(0.0)
    "pan" | "width" | "position" => :between(-100.0, 100.0)
    "bend_up" | "bend_down" => :between(-9600.0, 9600.0)
    "xf_keycurve" | "xf_velcurve" | "xf_cccurve" => :one_of(["gain", "power"])

    // Small touches that humanize a note, in cents and in seconds.
    "pitch_random" => :between(0.0, 50.0)
    "delay_random" => :between(0.0, 1.0)

    // A low-pass filter that stays open.
    "fil_type" => :one_of(["lpf_1p", "lpf_2p", "lpf_4p", "lpf_6p"])
    "cutoff" => :at_least(100.0)
    "resonance" | "fil_veltrack" => :at_least(0.0)

    // These cut off what an earlier strike started.
    "group" | "off_by" | "off_time" => :at_least(0.0)
    "off_mode" => :one_of(["fast", "normal", "time"])
    else => numbered_values(name)
  }
}

fn numbered_values(name: Str) -> Values? {
  if is_numbered(name, "amp_velcurve_") { return :between(0.0001, 1.0) }
  if is_numbered(name, "set_cc") { return :between(0.0, 127.0) }
  none
}

// These only name something for a player to show, so they have no list of values.
pub fn is_label(name: Str) -> Bool {
  name is "global_label" | "master_label" | "group_label" | "region_label"
    or is_numbered(name, "label_cc")
    or is_numbered(name, "label_key")
}

// Only a number's usual spelling counts, or set_cc07 would get past the limit on set_cc7.
fn is_numbered(name: Str, stem: Str) -> Bool {
  name.strip_prefix(stem) is some(digits)
    and digits.to_int() is some(number)
    and digits == "{number}"
}

pub fn Values.has(self, value: Str) -> Bool {
  match self {
    :one_of(words) => words.any(word => word == value)
    :at_least(low) => value.to_float() is some(number) and low <= number
    :between(low, high) => value.to_float() is some(number) and low <= number <= high
  }
}

pub fn Values.describe(self) -> Text {
  match self {
    :one_of(words) => words.join(" or ")
    :at_least(low) => "a number from {low} up"
    :between(low, high) => "a number from {low} to {high}"
  }
}
