import ./zones { span }

fn take_of(position: Take, cycle: Take) -> zones.Takes {
  zones.Takes { first: position, last: position, cycle }
}

fn zone(keys: zones.Span, velocities: zones.Span, takes: zones.Takes = zones.every_take) -> Zone {
  Zone { area: Area { keys, velocities, pedal: zones.full_span }, takes }
}

const octave = span(60, 71)
const any_strength = span(1, 127)

fn voices_of(mapped: [Zone]) -> List<Voice> {
  List.filled_by(mapped.size, region => Voice {
    region,
    layer: 0,
    trigger: :attack,
    keys: voices.Response { span: mapped[region].area.keys },
    velocities: voices.Response { span: mapped[region].area.velocities },
    pedal: voices.Response { span: mapped[region].area.pedal },
    takes: mapped[region].takes,
  })
}

// Searches one octave, with a region for each zone.
fn search(condition: Condition, mapped: [Zone]) -> List<(Zone, List<Size>)> {
  find(condition, voices_of(mapped), zone(octave, any_strength).area)
    .map(patch => (patch.zone, patch.regions.keys().sorted()))
}

test "an empty map is one hole" {
  expect search(:silent, []) == [(zone(octave, any_strength), [])]
}

test "holes in neighboring regions merge, unless a healthy key is between them" {
  mapped = [
    zone(span(60, 62), span(1, 100)),
    zone(span(63, 66), span(1, 100)),
    zone(span(67, 67), any_strength),
    zone(span(68, 90), span(1, 100)),
  ]
  expect search(:silent, mapped)
    == [(zone(span(60, 66), span(101, 127)), []), (zone(span(68, 71), span(101, 127)), [])]
}

test "an overlap names every region in it, and no other" {
  mapped = [
    zone(octave, span(1, 64)),
    zone(span(60, 63), span(64, 127)),
    zone(span(64, 70), span(64, 127)),
    zone(span(71, 71), span(65, 127)),
  ]
  expect search(:doubled, mapped) == [(zone(span(60, 70), span(64, 64)), [0, 1, 2])]
}

test "rotations of two and three takes meet on every sixth strike" {
  mapped = [zone(octave, any_strength, take_of(2, 2)), zone(octave, any_strength, take_of(3, 3))]
  expect search(:doubled, mapped) == [(zone(octave, any_strength, take_of(6, 6)), [0, 1])]
  expect search(:silent, mapped).map(found => found.0.takes) == [take_of(1, 6), take_of(5, 6)]
}

test "a layer is lacking only where something else sounds" {
  mapped = [zone(span(60, 63), any_strength)]
  expect search(:lacks_layer(0), mapped).is_empty()
  expect search(:lacks_layer(1), mapped) == [(mapped[0], [])]
}

test "an overlap on every take doesn't name a take that never meets another" {
  in_one_layer = [take_of(1, 2), take_of(1, 4), take_of(2, 4), take_of(3, 4)]
  mapped = in_one_layer.map(takes => zone(octave, any_strength, takes))
  var playing = voices_of(mapped + [zone(octave, any_strength), zone(octave, any_strength)])
  for edit voice in playing[4..] { voice.layer = 1 }
  [patch] = find(:doubled, playing, zone(octave, any_strength).area) else panic("it's one range")
  expect patch.zone == zone(octave, any_strength)
  expect patch.regions.keys().sorted() == [0, 1, 3, 4, 5]
}
