// Finds every strike at which a condition holds, as merged ranges.
//
// An area is halved until nothing changes inside it. One corner then stands for all of it, and is
// tried on each take. On the way back up, what was found in neighboring halves is merged.
import ./rotations
import ./voices { Voice }
import ./zones { Area, Axis, Strike, Take, Zone }

pub type Condition =
  | silent
  | sounding
  | doubled
  | lacks_layer(Size)  // Something sounds, but nothing of this layer.

// A range in which the condition holds throughout, and the regions that take part in it there.
pub data Patch { zone: Zone, regions: Set<Size> }

pub spec fn covers(patches: [Patch], strike: Strike) -> Bool {
  any patch in patches { patch.zone.has(strike) }
}

pub spec fn holds(condition: Condition, playing: [Voice], strike: Strike) -> Bool {
  match condition {
    :silent => every voice in playing { not voice.sounds(strike) }
    :sounding => any voice in playing { voice.sounds(strike) }
    :doubled => any voice in playing {
      any other in playing { voice.doubles(other, strike) }
    }
    :lacks_layer(layer) => (any voice in playing { voice.sounds(strike) })
      and every voice in playing { not (voice.layer == layer and voice.sounds(strike)) }
  }
}

fn Condition.is_met(self, playing: [Voice], strike: Strike) -> Bool {
  claim result == holds(self, playing, strike)

  heard = playing.filter(voice => voice.sounds(strike))
  match self {
    :silent => heard.is_empty()
    :sounding => not heard.is_empty()
    :doubled => heard.any(voice => heard.any(other => voice.doubles(other, strike)))
    :lacks_layer(layer) => not heard.is_empty() and heard.all(voice => voice.layer != layer)
  }
}

fn Condition.regions_involved(self, playing: [Voice], strike: Strike) -> List<Size> {
  heard = playing.filter(voice => voice.sounds(strike))
  involved = heard.filter(voice => match self {
    :silent | :lacks_layer(_) => false
    :sounding => true
    :doubled => heard.any(other => voice.doubles(other, strike))
  })

  involved.map(voice => voice.region)
}

pub fn find(condition: Condition, playing: [Voice], area: Area) -> List<Patch>
    fails rotations.CycleTooLong {
  claim if succeeds {
    every strike: Strike {
      covers(result, strike) == (area.has(strike) and holds(condition, playing, strike))
    }
  }

  nearby = playing.filter(voice => voice.audible_part(area) is not none)
  axis = changing_axis(nearby, area) else return find_in_steady_area(condition, nearby, area)
  (lower, upper) = area.halves(axis)
  merge(find(condition, nearby, lower), find(condition, nearby, upper), axis)
}

fn changes_along(axis: Axis, playing: [Voice], area: Area) -> Bool {
  playing.any(voice => not voice.response(axis).is_steady(area.span(axis)))
}

// Always halving in this order makes the ranges depend on the faults alone, and not on the cuts.
fn changing_axis(playing: [Voice], area: Area) -> Axis? {
  claim if result is none { is_steady(playing, area) }

  if changes_along(:key, playing, area) { return :key }
  if changes_along(:pedal, playing, area) { return :pedal }
  if changes_along(:velocity, playing, area) { return :velocity }
  none
}

spec fn is_steady(playing: [Voice], area: Area) -> Bool {
  every voice in playing {
    voice.keys.is_steady(area.keys)
      and voice.velocities.is_steady(area.velocities)
      and voice.pedal.is_steady(area.pedal)
  }
}

fn corner(area: Area, turn: Take) -> Strike {
  Strike { key: area.keys.low, velocity: area.velocities.low, pedal: area.pedal.low, turn }
}

fn find_in_steady_area(condition: Condition, playing: [Voice], area: Area) -> List<Patch> {
  proved require is_steady(playing, area)
  claim if succeeds {
    every strike: Strike {
      covers(result, strike) == (area.has(strike) and holds(condition, playing, strike))
    }
  }

  cycle = rotations.common_cycle(playing.map(voice => voice.takes))
  pattern = List.filled_by(cycle, at => condition.is_met(playing, corner(area, at + 1)))
  prove every strike: Strike {
    if area.has(strike) {
      holds(condition, playing, strike) == pattern[(strike.turn - 1) % cycle]
    }
  } by {
    corner_stands_for(strike, condition, playing, area, cycle)
  }

  rotations.marked_takes(pattern).map(takes => {
    zone = Zone { area, takes }
    Patch { zone, regions: regions_in(zone, condition, playing, cycle) }
  })
}

fn regions_in(zone: Zone, condition: Condition, playing: [Voice], cycle: Take) -> Set<Size> {
  var regions = Set<Size>()
  for round in 0..cycle / zone.takes.cycle {
    for place in zone.takes.first..=zone.takes.last {
      turn = round * zone.takes.cycle + place
      regions.extend(condition.regions_involved(playing, corner(zone.area, turn)))
    }
  }

  regions
}

// In a steady area, any strike sounds like the corner does at the same place in the first cycle.
proof fn corner_stands_for(
  strike: Strike,
  condition: Condition,
  playing: [Voice],
  area: Area,
  cycle: Take,
) {
  require is_steady(playing, area), every voice in playing { cycle % voice.takes.cycle == 0 }
  claim if area.has(strike) {
    holds(condition, playing, strike)
      == holds(condition, playing, corner(area, (strike.turn - 1) % cycle + 1))
  }

  prove every voice in playing {
    voice.takes.has(strike.turn) == voice.takes.has((strike.turn - 1) % cycle + 1)
  } by {
    rotations.wraps_twice(strike.turn - 1, cycle, voice.takes.cycle)
  }
}

// Joins the patches that meet where two halves of an area do.
fn merge(lower: [Patch], upper: [Patch], axis: Axis) -> List<Patch> {
  claim every strike: Strike {
    covers(result, strike) == (covers(lower, strike) or covers(upper, strike))
  }

  // Of the patches that line up, only the last can reach the upper half.
  var last_in_line = Map<Zone, Size>()
  for at, patch in lower { last_in_line[patch.zone.cross_section(axis)] = at }

  var merged = copy lower
  for patch in upper {
    add(edit merged, patch, last_in_line.get(patch.zone.cross_section(axis)), axis)
  }

  merged
}

fn add(edit patches: List<Patch>, patch: Patch, neighbor: Size?, axis: Axis) {
  claim every strike: Strike {
    covers(patches, strike) == (covers(old patches, strike) or patch.zone.has(strike))
  }

  if neighbor is some(at) and patches[at].zone.joined(patch.zone, axis) is some(both) {
    patches[at].zone = both
    patches[at].regions.add_all(patch.regions)
  } else {
    patches.push(patch)
  }
}
