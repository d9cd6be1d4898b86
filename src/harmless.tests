const top_key_hertz = 12_544.0
const short_note_seconds = 0.1

fn decibels(gain: F64) -> F64 { 20.0 * max(gain, 1e-100).log10() }

// The level of a short note under this one setting, against its level without it. This is written
// from what SFZ says that each does, and not from the limits in the list.
fn level(name: Str, value: F64) -> F64 {
  match name {
    "volume" | "group_volume" | "master_volume" | "global_volume" => value
    "amplitude" | "group_amplitude" | "master_amplitude" | "global_amplitude" | "ampeg_sustain" =>
      decibels(value / 100.0)
    "set_cc7" | "set_cc11" => 2.0 * decibels(value / 127.0)
    "amp_velcurve_64" => decibels(value)
    "amp_random" => -value.abs()
    "cutoff" => 2.0 * decibels(value / top_key_hertz)
    "ampeg_attack" => decibels(short_note_seconds / max(value, short_note_seconds))
    "rt_decay" => -value * short_note_seconds
    else => panic("{name} has no level")
  }
}

test "no value that's accepted turns a note down by much more than 80 dB" {
  name = each(
    "volume",
    "group_volume",
    "master_volume",
    "global_volume",
    "amplitude",
    "group_amplitude",
    "master_amplitude",
    "global_amplitude",
    "ampeg_sustain",
    "set_cc7",
    "set_cc11",
    "amp_velcurve_64",
    "amp_random",
    "cutoff",
    "ampeg_attack",
    "rt_decay",
  )
  allowed = values(name) else panic("{name} is harmless at some values")
  for power in -9..=9 {
    for digit in -9..=9 {
      value = F64(digit) * F64(10).pow(F64(power))
      if allowed.has("{value}") { expect level(name, value) > -85.0 }
    }
  }
}
