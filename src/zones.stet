// Playable combinations, and ranges of them.
import ./midi { Midi }

// Takes are counted from 1.
pub type Take = Int where it >= 1

// One playable combination. `turn` counts the strikes of the key, and so chooses the take.
pub data Strike { key: Midi, velocity: Midi, pedal: Midi, turn: Take }

// Both ends are included.
pub data Span { low: Midi, high: Midi } where low <= high

pub const full_span = Span { low: 0, high: 127 }

pub fn Span.has(self, value: Midi) -> Bool { @low <= value <= @high }

fn Span.hull(self, other: Span) -> Span {
  Span { low: min(@low, other.low), high: max(@high, other.high) }
}

// The takes from `first` to `last`, each time around a rotation of `cycle` takes.
pub data Takes { first: Take, last: Take, cycle: Take } where first <= last <= cycle

pub const every_take = Takes { first: 1, last: 1, cycle: 1 }

pub fn Takes.has(self, turn: Take) -> Bool { @first <= (turn - 1) % @cycle + 1 <= @last }

// Rotations of different lengths drift past each other, so they're taken to meet.
pub fn Takes.may_meet(self, other: Takes) -> Bool {
  claim every turn: Take {
    if @has(turn) and other.has(turn) { result }
  }

  @cycle != other.cycle or (@first <= other.last and other.first <= @last)
}

// The first strikes play the takes in order, and then they start again.
pub proof fn takes_rotate(takes: Takes, turn: Take) {
  claim if turn <= takes.cycle {
    takes.has(turn) == (takes.first <= turn <= takes.last)
  } else {
    takes.has(turn) == takes.has(turn - takes.cycle)
  }
}

// What the player controls.
pub type Axis = key | pedal | velocity

pub spec fn Strike.value(self, axis: Axis) -> Midi {
  match axis {
    :key => @key
    :pedal => @pedal
    :velocity => @velocity
  }
}

pub data Area { keys: Span, velocities: Span, pedal: Span }

// In MIDI, velocity 0 lets a key go.
pub const playable = Area {
  keys: full_span,
  velocities: Span { low: 1, high: 127 },
  pedal: full_span,
}

pub fn Area.has(self, strike: Strike) -> Bool {
  claim result
    == (@keys.low <= strike.key <= @keys.high
      and @velocities.low <= strike.velocity <= @velocities.high
      and @pedal.low <= strike.pedal <= @pedal.high)

  @keys.has(strike.key) and @velocities.has(strike.velocity) and @pedal.has(strike.pedal)
}

pub spec fn Area.lowest_strike(self, turn: Take) -> Strike {
  Strike { key: @keys.low, velocity: @velocities.low, pedal: @pedal.low, turn }
}

pub spec fn Area.highest_strike(self, turn: Take) -> Strike {
  Strike { key: @keys.high, velocity: @velocities.high, pedal: @pedal.high, turn }
}

pub fn Area.span(self, axis: Axis) -> Span {
  match axis {
    :key => @keys
    :pedal => @pedal
    :velocity => @velocities
  }
}

pub fn Area.with_span(self, axis: Axis, span: Span) -> Area {
  match axis {
    :key => Area { ..self, keys: span }
    :pedal => Area { ..self, pedal: span }
    :velocity => Area { ..self, velocities: span }
  }
}

// The smallest area that holds both.
pub fn Area.hull(self, other: Area) -> Area {
  Area {
    keys: @keys.hull(other.keys),
    velocities: @velocities.hull(other.velocities),
    pedal: @pedal.hull(other.pedal),
  }
}

pub fn Area.halves(self, axis: Axis) -> (Area, Area) {
  require @span(axis).low < @span(axis).high
  claim every strike: Strike {
    @has(strike) == (result.0.has(strike) or result.1.has(strike))
  }

  Span { low, high } = @span(axis)
  middle = (low + high) / 2
  (@with_span(axis, Span { low, high: middle }), @with_span(axis, Span { low: middle + 1, high }))
}

// A range of strikes, as a report shows it.
pub data Zone { area: Area, takes: Takes }

pub fn Zone.has(self, strike: Strike) -> Bool { @area.has(strike) and @takes.has(strike.turn) }

// The zone without its extent along `axis`. Zones line up along an axis if these are equal.
pub fn Zone.cross_section(self, axis: Axis) -> Zone {
  Zone { ..self, area: @area.with_span(axis, full_span) }
}

// Returns both zones as one, if `next` lines up with this one and begins just after it.
pub fn Zone.joined(self, next: Zone, axis: Axis) -> Zone? {
  claim if result is some(both) {
    every strike: Strike { both.has(strike) == (@has(strike) or next.has(strike)) }
  }

  (lower, upper) = (@area.span(axis), next.area.span(axis))
  if lower.high + 1 != upper.low or @cross_section(axis) != next.cross_section(axis) { return none }
  Zone { ..self, area: @area.with_span(axis, Span { low: lower.low, high: upper.high }) }
}
