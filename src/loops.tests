fn defect(start: Str, end: Str?, frames: Int?, playback: Playback = Playback {}) -> Defect? {
  Loop { start: parse_point(start), end: end.map(text => parse_point(text)) }.defect(
    frames, playback,
  )
}

test "a loop may use the first frame and the last, and none beyond" {
  expect defect("0", "999", 1000) is none
  expect defect("-1", "999", 1000) == :before_recording(-1)
  expect defect("0", "1000", 1000) == :past_recording(1000, 999)
}

test "a loop starts before it ends" {
  expect defect("5", "6", 1000) is none
  expect defect("5", "5", 1000) == :backward(5, 5)
  expect defect("998", none, 1000) is none
  expect defect("999", none, 1000) == :backward(999, 999)
}

test "a loop is counted in whole frames" {
  expect defect("5.0", "6.000", 1000) is none
  point = each("5.5", "2s", "", "99999999999999999999")
  expect defect(point, "900", 1000) == :not_whole(point)
  expect defect("0", point, 1000) == :not_whole(point)
}

test "without its recording, a loop is judged on its own" {
  expect defect("5", "6", none) is none
  expect defect("5", none, none) is none
  expect defect("6", "5", none) == :backward(6, 5)
}

test "playing has to reach a loop's last frame, and may start inside the loop" {
  playback = Playback { offset: 100, end: 200 }
  expect defect("5", each("100", "200"), 1000, playback) is none
  expect defect("5", "99", 1000, playback) == :before_playback(99, 100)
  expect defect("5", "201", 1000, playback) == :after_playback(201, 200)
}

test "a loop with no end runs as far as playing does" {
  expect defect("199", none, 1000, Playback { end: 200 }) is none
  expect defect("200", none, 1000, Playback { end: 200 }) == :backward(200, 200)
  expect defect("998", none, 1000, Playback { end: 1000 }) is none
  expect defect("999", none, 1000, Playback { end: 1000 }) == :backward(999, 999)
}
