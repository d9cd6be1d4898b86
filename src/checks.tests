// Compares the checker with a model that tries every strike in turn. The maps go in as text, so
// this also covers what the claims leave out: reading, inheriting, which regions are blamed, and
// how far ranges merge.
import ./drawing
import ./model { Blow }

fn strike_of(blow: Blow) -> Strike {
  Strike { key: blow.values[0], velocity: blow.values[1], pedal: blow.values[2], turn: blow.turn }
}

fn title_of(fault: Fault, instrument: Instrument) -> Text {
  if fault is :hole_in_layer(layer) { return "hole in layer {instrument.layers[layer]}" }
  "{fault}".replace("_", " ").trim_prefix(":")
}

test "the drawn maps have every kind of fault, and some have none" {
  var counts = Map<Text, Int>()
  for seed in u32(0)..200 {
    titles = Set.of(model.check(drawing.draw(seed)).flat_map(((_, found)) => found.keys()))
    for title in titles { counts.increment(title) }
    if titles.is_empty() { counts.increment("none") }
  }

  expect counts.keys().sorted() == [
    "bad loop", "hole", "hole in layer main", "hole in layer room", "missing recording",
    "none", "nothing to play", "overlap", "overstretched", "wrong pitch",
  ]
}

test "each faulty strike is in one range, which is fully merged and blames the right regions" (
  seed: u32,
) {
  map = drawing.draw(seed)
  (instrument, inventory) = (instruments.parse(map.text()), recordings.parse(map.inventory()))
  checked = model.check(map)
  for fault in faults(instrument) {
    title = title_of(fault, instrument)
    patches = find(fault, instrument, inventory)
    var blamed = List.filled(patches.size, Set<Int>())
    for (blow, found) in checked {
      strike = strike_of(blow)
      expect patches.count(patch => patch.zone.has(strike)) == if found.has(title) { 1 } else { 0 }
      if patches.find_where(patch => patch.zone.has(strike)) is some(at) {
        blamed[at].extend(found[title])
      }
    }

    expect patches.map(patch => Set.of(patch.regions.map(at => instrument.regions[at].line)))
      == blamed
    for patch in patches {
      for axis in zones.Axis.all {
        expect patches.all(other => patch.zone.joined(other.zone, axis) is none)
      }
    }
  }
}
