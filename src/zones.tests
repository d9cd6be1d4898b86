pub fn span(low: Midi, high: Midi) -> Span { Span { low, high } }

fn keys(low: Midi, high: Midi, takes: Takes = every_take) -> Zone {
  Zone { area: Area { keys: span(low, high), velocities: full_span, pedal: full_span }, takes }
}

test "a take comes around again" {
  second = Takes { first: 2, last: 2, cycle: 3 }
  for turn in 1..=7 { expect second.has(turn) == (turn is 2 | 5) }
}

test "an area splits in the middle" {
  expect keys(60, 64).area.halves(:key) == (keys(60, 62).area, keys(63, 64).area)
}

test "only neighbors that line up are joined" {
  expect keys(60, 61).joined(keys(62, 70), :key) == keys(60, 70)
  expect keys(60, 61).joined(keys(63, 70), :key) is none
  expect keys(60, 61).joined(keys(62, 70), :velocity) is none
  expect keys(60, 61).joined(keys(62, 70, Takes { first: 1, last: 1, cycle: 2 }), :key) is none
}
