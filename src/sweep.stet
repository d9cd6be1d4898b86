// Finds every strike at which a condition holds, as merged ranges.
//
// An area is halved until nothing changes inside it. One corner then stands for all of it, and is
// tried on each take of the rotations that matter there. On the way back up, what was found in
// neighboring halves is merged.
import ./rotations
import ./voices { Voice }
import ./zones { Area, Axis, Strike, Take, Zone }

pub type Condition =
  | silent
  | sounding
  | doubled
  | lacks_layer(Size)  // Something sounds, but nothing of this layer.

// A range in which the condition holds throughout, and the regions that take part in it there.
pub data Patch { zone: Zone, regions: Set<Size> }

pub spec fn covers(patches: [Patch], strike: Strike) -> Bool {
  any patch in patches { patch.zone.has(strike) }
}

pub spec fn holds(condition: Condition, playing: [Voice], strike: Strike) -> Bool {
  match condition {
    :silent => every voice in playing { not voice.sounds(strike) }
    :sounding => any voice in playing { voice.sounds(strike) }
    :doubled => any voice in playing {
      any other in playing { voice.doubles(other, strike) }
    }
    :lacks_layer(layer) => (any voice in playing { voice.sounds(strike) })
      and every voice in playing { not (voice.layer == layer and voice.sounds(strike)) }
  }
}

fn Condition.is_met(self, playing: [Voice], strike: Strike) -> Bool {
  claim result == holds(self, playing, strike)

  heard = playing.filter(voice => voice.sounds(strike))
  match self {
    :silent => heard.is_empty()
    :sounding => not heard.is_empty()
    :doubled => heard.any(voice => heard.any(other => voice.doubles(other, strike)))
    :lacks_layer(layer) => not heard.is_empty() and heard.all(voice => voice.layer != layer)
  }
}

fn Condition.regions_involved(self, playing: [Voice], strike: Strike) -> List<Size> {
  heard = playing.filter(voice => voice.sounds(strike))
  involved = heard.filter(voice => match self {
    :silent | :lacks_layer(_) => false
    :sounding => true
    :doubled => heard.any(other => voice.doubles(other, strike))
  })

  involved.map(voice => voice.region)
}

pub fn find(condition: Condition, playing: [Voice], area: Area) -> List<Patch>
    fails rotations.CycleTooLong {
  claim if succeeds {
    every strike: Strike {
      covers(result, strike) == (area.has(strike) and holds(condition, playing, strike))
    }
  }

  nearby = playing.filter(voice => voice.audible_part(area) is not none)
  axis = changing_axis(nearby, area) else return find_in_steady_area(condition, nearby, area)
  (lower, upper) = area.halves(axis)
  merge(find(condition, nearby, lower), find(condition, nearby, upper), axis)
}

fn changes_along(axis: Axis, playing: [Voice], area: Area) -> Bool {
  playing.any(voice => not voice.response(axis).is_steady(area.span(axis)))
}

// Always halving in this order makes the ranges depend on the faults alone, and not on the cuts.
fn changing_axis(playing: [Voice], area: Area) -> Axis? {
  claim if result is none { is_steady(playing, area) }

  if changes_along(:key, playing, area) { return :key }
  if changes_along(:pedal, playing, area) { return :pedal }
  if changes_along(:velocity, playing, area) { return :velocity }
  none
}

spec fn is_steady(playing: [Voice], area: Area) -> Bool {
  every voice in playing {
    voice.keys.is_steady(area.keys)
      and voice.velocities.is_steady(area.velocities)
      and voice.pedal.is_steady(area.pedal)
  }
}

fn corner(area: Area, turn: Take) -> Strike {
  Strike { key: area.keys.low, velocity: area.velocities.low, pedal: area.pedal.low, turn }
}

fn find_in_steady_area(condition: Condition, playing: [Voice], area: Area) -> List<Patch> {
  proved require is_steady(playing, area)
  claim if succeeds {
    every strike: Strike {
      covers(result, strike) == (area.has(strike) and holds(condition, playing, strike))
    }
  }

  deciding = deciding_voices(condition, playing, area)
  cycle = rotations.common_cycle(deciding.map(voice => voice.takes))
  pattern = List.filled_by(cycle, at => condition.is_met(deciding, corner(area, at + 1)))
  prove every strike: Strike {
    if area.has(strike) {
      holds(condition, playing, strike) == pattern[(strike.turn - 1) % cycle]
    }
  } by {
    corner_stands_for(strike, condition, deciding, area, cycle)
  }

  rotations.marked_takes(pattern).map(takes => {
    zone = Zone { area, takes }
    regions = if takes == zones.every_take {
      regions_on_any_take(condition, playing, area)
    } else {
      regions_in(zone, condition, deciding, cycle)
    }

    Patch { zone, regions }
  })
}

// Leaves out voices that make no difference to the condition, since each length of rotation that's
// left multiplies the takes to try.
fn deciding_voices(condition: Condition, playing: [Voice], area: Area) -> List<Voice> {
  proved require is_steady(playing, area)
  claim if succeeds {
    is_steady(result, area) and every strike: Strike {
      if area.has(strike) {
        holds(condition, result, strike) == holds(condition, playing, strike)
      }
    }
  }

  match condition {
    :silent | :sounding => enough_for(:sounding, playing, area) else copy playing
    :doubled => {
      suspects = playing.filter(voice => {
        playing.any(other => voice.may_double(other, corner(area, 1)))
      })

      enough_for(:doubled, suspects, area) else suspects
    }
    :lacks_layer(layer) => {
      own = playing.filter(voice => voice.layer == layer)
      enough_for(:sounding, own, area)
        else (own + (enough_for(:sounding, playing, area) else copy playing))
    }
  }
}

// Returns the voices with one length of rotation, or else with two, if those alone meet the
// condition on every take.
fn enough_for(condition: Condition, playing: [Voice], area: Area) -> List<Voice>? {
  proved require is_steady(playing, area)
  claim if succeeds and result is some(few) {
    (every voice in few { playing.has(voice) }) and every strike: Strike {
      if area.has(strike) { holds(condition, few, strike) }
    }
  }

  lengths = Set.of(playing.map(voice => voice.takes.cycle)).keys()
  for gap in 0..lengths.size {
    for at in gap..lengths.size {
      few = playing.filter(voice => [lengths[at - gap], lengths[at]].has(voice.takes.cycle))
      if is_met_on_every_take(condition, few, area) { return few }
    }
  }

  none
}

fn is_met_on_every_take(condition: Condition, playing: [Voice], area: Area) -> Bool {
  proved require is_steady(playing, area)
  claim if succeeds and result {
    every strike: Strike {
      if area.has(strike) { holds(condition, playing, strike) }
    }
  }

  cycle = rotations.common_cycle(playing.map(voice => voice.takes))
  for turn in 1..cycle + 1 {
    invariant every done in 1..turn { holds(condition, playing, corner(area, done)) }

    if not condition.is_met(playing, corner(area, turn)) { return false }
  }

  prove every strike: Strike {
    if area.has(strike) { holds(condition, playing, strike) }
  } by {
    corner_stands_for(strike, condition, playing, area, cycle)
  }

  true
}

// These include the voices that weren't needed to decide. Each of `playing` is heard on some take.
fn regions_on_any_take(condition: Condition, playing: [Voice], area: Area) -> Set<Size> {
  involved = playing.filter(voice => match condition {
    :silent | :lacks_layer(_) => false
    :sounding => true
    :doubled => playing.any(other => {
      voice.may_double(other, corner(area, 1))
        and any turn in 1..=voice.takes.cycle * other.takes.cycle {
          voice.doubles(other, corner(area, turn))
        }
    })
  })

  Set.of(involved.map(voice => voice.region))
}

fn regions_in(zone: Zone, condition: Condition, playing: [Voice], cycle: Take) -> Set<Size> {
  var regions = Set<Size>()
  for round in 0..cycle / zone.takes.cycle {
    for place in zone.takes.first..=zone.takes.last {
      turn = round * zone.takes.cycle + place
      regions.extend(condition.regions_involved(playing, corner(zone.area, turn)))
    }
  }

  regions
}

// In a steady area, any strike sounds like the corner does at the same place in the first cycle.
proof fn corner_stands_for(
  strike: Strike,
  condition: Condition,
  playing: [Voice],
  area: Area,
  cycle: Take,
) {
  require is_steady(playing, area), every voice in playing { cycle % voice.takes.cycle == 0 }
  claim if area.has(strike) {
    holds(condition, playing, strike)
      == holds(condition, playing, corner(area, (strike.turn - 1) % cycle + 1))
  }

  prove every voice in playing {
    voice.takes.has(strike.turn) == voice.takes.has((strike.turn - 1) % cycle + 1)
  } by {
    rotations.wraps_twice(strike.turn - 1, cycle, voice.takes.cycle)
  }
}

// Joins the patches that meet where two halves of an area do.
fn merge(lower: [Patch], upper: [Patch], axis: Axis) -> List<Patch> {
  claim every strike: Strike {
    covers(result, strike) == (covers(lower, strike) or covers(upper, strike))
  }

  // Of the patches that line up, only the last can reach the upper half.
  var last_in_line = Map<Zone, Size>()
  for at, patch in lower { last_in_line[patch.zone.cross_section(axis)] = at }

  var merged = copy lower
  for patch in upper {
    add(edit merged, patch, last_in_line.get(patch.zone.cross_section(axis)), axis)
  }

  merged
}

fn add(edit patches: List<Patch>, patch: Patch, neighbor: Size?, axis: Axis) {
  claim every strike: Strike {
    covers(patches, strike) == (covers(old patches, strike) or patch.zone.has(strike))
  }

  if neighbor is some(at) and patches[at].zone.joined(patch.zone, axis) is some(both) {
    patches[at].zone = both
    patches[at].regions.add_all(patch.regions)
  } else {
    patches.push(patch)
  }
}
