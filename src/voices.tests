import ./zones { span }

fn voice(region: Size, fade_in: Span? = none, fade_out: Span? = none) -> Voice {
  always = Response { span: zones.full_span }
  velocities = Response { ..always, fade_in, fade_out }
  Voice {
    region,
    layer: 0,
    trigger: :attack,
    keys: always,
    velocities,
    pedal: always,
    takes: zones.every_take,
  }
}

fn at(velocity: Midi) -> Strike { Strike { key: 60, velocity, pedal: 0, turn: 1 } }

test "a fade is silent from its outer end on" {
  faded = voice(0, span(40, 60), span(80, 100))
  for velocity in 1..=127 { expect faded.sounds(at(velocity)) == (41 <= velocity <= 99) }
}

test "a fade of one step is a plain edge" {
  faded = voice(0, span(40, 40), span(80, 80))
  for velocity in 1..=127 { expect faded.sounds(at(velocity)) == (40 <= velocity <= 80) }
}

test "regions double only within one layer and trigger" {
  expect voice(0).doubles(voice(1), at(64))
  expect not voice(0).doubles(voice(0), at(64))
  expect not voice(0).doubles(Voice { ..voice(1), layer: 1 }, at(64))
  expect not voice(0).doubles(Voice { ..voice(1), trigger: :release }, at(64))
}

test "fades that are too far apart leave both regions at full strength between them" {
  (soft, loud) = (voice(0, fade_out: span(80, 90)), voice(1, fade_in: span(50, 60)))
  for velocity in 1..=127 {
    expect soft.doubles(loud, at(velocity)) == (61 <= velocity <= 79)
  }
}

test "a fade on one side only isn't a crossfade" {
  expect voice(0).doubles(voice(1, fade_in: span(50, 60)), at(55))
}

test "three regions may crossfade at once" {
  soft = voice(0, fade_out: span(20, 100))
  medium = voice(1, span(20, 64), span(64, 110))
  loud = voice(2, fade_in: span(60, 110))
  expect not each(soft, medium).doubles(each(medium, loud), at(80))
}

test "a copy with one end of a fade moved still doubles its original" {
  original = voice(0, span(20, 60), span(60, 100))
  edited = each(voice(1, span(20, 61), span(60, 100)), voice(1, span(20, 60), span(59, 100)))
  for velocity in 21..=99 { expect original.doubles(edited, at(velocity)) }
}
