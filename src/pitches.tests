test "the key, transposing and tuning all stretch a recording" {
  expect Tuning {}.stretch(55, 60) == -5
  expect Tuning { root: none }.stretch(55, 50) == 5
  expect Tuning { transpose: 2, tune: 100 }.stretch(61, 60) == 4
  expect Tuning { cents_per_key: 50 }.stretch(72, 60) == 6
  expect Tuning { cents_per_key: 0 }.stretch(127, 60) == 0
}

test "a stretch is rounded to the nearest semitone" {
  expect not Tuning { tune: 50 }.overstretches(63, 60)
  expect Tuning { tune: 51 }.overstretches(63, 60)
  expect not Tuning { tune: -50 }.overstretches(57, 60)
  expect Tuning { tune: -51 }.overstretches(57, 60)
}

test "a root is mistaken only if it puts the recording out of tune" {
  expect Tuning {}.mistaken_root(62) == 60
  expect Tuning { transpose: 2 }.mistaken_root(62) == 60
  expect Tuning { transpose: -2 }.mistaken_root(62) is none
  expect Tuning { transpose: 12 }.mistaken_root(60) is none
  expect Tuning { root: none }.mistaken_root(62) is none
  expect Tuning { cents_per_key: 0 }.mistaken_root(62) is none
}

test "overstretched keys come in a run on each side of the root" {
  expect Tuning {}.overstretched_runs(zones.full_span, 60)
    == [Span { low: 0, high: 56 }, Span { low: 64, high: 127 }]
}
