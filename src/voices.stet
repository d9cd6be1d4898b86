// When a region sounds, and when two that sound together are a mistake.
import ./midi { Midi }
import ./zones { Area, Axis, Span, Strike, Takes }

// How a region responds along one axis. Its gain rises from nothing across `fade_in`, and falls to
// nothing across `fade_out`.
pub data Response { span: Span, fade_in: Span? = none, fade_out: Span? = none }

// A fade is silent at its outer end, unless it's so short that this is its loud end too.
fn Response.lowest_audible(self) -> Int {
  fade = @fade_in else return @span.low
  max(@span.low, min(fade.low + 1, fade.high))
}

fn Response.highest_audible(self) -> Int {
  fade = @fade_out else return @span.high
  min(@span.high, max(fade.high - 1, fade.low))
}

// A fade leaves nothing of the sound from its quiet end outward, but all of it at its loud end.
spec fn Response.is_faded_out(self, value: Midi) -> Bool {
  (@fade_in is some(rise) and value <= rise.low and value < rise.high)
    or (@fade_out is some(fall) and value >= fall.high and value > fall.low)
}

spec fn Response.is_fading(self, value: Midi) -> Bool {
  (@fade_in is some(rise) and rise.low <= value <= rise.high)
    or (@fade_out is some(fall) and fall.low <= value <= fall.high)
}

spec fn Response.is_getting_louder(self, value: Midi) -> Bool {
  (@fade_in is some(rise) and rise.low < value < rise.high)
    and not (@fade_out is some(fall) and fall.low <= value)
}

spec fn Response.is_getting_quieter(self, value: Midi) -> Bool {
  (@fade_out is some(fall) and fall.low < value < fall.high)
    and not (@fade_in is some(rise) and value <= rise.high)
}

spec fn Response.has_fades_of(self, other: Response) -> Bool {
  @fade_in == other.fade_in and @fade_out == other.fade_out
}

fn Response.is_audible(self, value: Midi) -> Bool {
  claim result == (@span.low <= value <= @span.high and not @is_faded_out(value))
  claim if result { @span.has(value) }
  claim if @fade_in is none and @fade_out is none { result == @span.has(value) }
  claim if @fade_in is some(fade) and value <= fade.low < fade.high { not result }
  claim if @fade_out is some(fade) and fade.low < fade.high <= value { not result }

  @lowest_audible() <= value <= @highest_audible()
}

fn Response.audible_part(self, span: Span) -> Span? {
  (low, high) = (max(@lowest_audible(), span.low), min(@highest_audible(), span.high))
  if low <= high { Span { low, high } } else { none }
}

// Whether `low..=high` begins or ends partway through the span.
fn splits(span: Span, low: Int, high: Int) -> Bool {
  span.low < low <= span.high or span.low <= high < span.high
}

// Whether no sound and no fade begins or ends partway through the span.
pub fn Response.is_steady(self, span: Span) -> Bool {
  not splits(span, @lowest_audible(), @highest_audible())
    and not (@fade_in is some(rise) and splits(span, rise.low, rise.high))
    and not (@fade_out is some(fall) and splits(span, fall.low, fall.high))
}

// Whether `value` is in a crossfade from this response to `next`. Having the two fades isn't
// enough, or a middle layer that was pasted twice would pass as a crossfade with its copy.
fn Response.fades_into(self, next: Response, value: Midi) -> Bool {
  (some(fall), some(rise)) = (@fade_out, next.fade_in) else return false
  comes_first = not (@fade_in is some(own_rise) and own_rise.low >= rise.low)
  goes_first = not (next.fade_out is some(next_fall) and next_fall.high <= fall.high)

  // Between these, this one only falls and the next only rises.
  low = max(max(fall.low, rise.low), @fade_in?.high else 0)
  high = min(min(fall.high, rise.high), next.fade_out?.low else 127)
  ((comes_first and goes_first) or low < high) and (fall.has(value) or rise.has(value))
}

fn Response.crossfades(self, other: Response, value: Midi) -> Bool {
  @fades_into(other, value) or other.fades_into(self, value)
}

// Whether a region plays when its key goes down, or when it's let go.
pub type Trigger = attack | release

// All that decides when a region sounds. `region` and `layer` are positions in its instrument.
pub data Voice {
  region: Size,
  layer: Size,
  trigger: Trigger,
  keys: Response,
  velocities: Response,
  pedal: Response,
  takes: Takes,
}

pub fn Voice.response(self, axis: Axis) -> Response {
  match axis {
    :key => @keys
    :pedal => @pedal
    :velocity => @velocities
  }
}

// Whether the strike starts the region, even if a fade then silences it.
pub spec fn Voice.is_triggered(self, strike: Strike) -> Bool {
  @keys.span.has(strike.key)
    and @velocities.span.has(strike.velocity)
    and @pedal.span.has(strike.pedal)
    and @takes.has(strike.turn)
}

pub fn Voice.sounds(self, strike: Strike) -> Bool {
  // Only the quiet end of a fade silences a region that has been started.
  claim result
    == (@is_triggered(strike)
      and not @keys.is_faded_out(strike.key)
      and not @velocities.is_faded_out(strike.velocity)
      and not @pedal.is_faded_out(strike.pedal))

  @keys.is_audible(strike.key)
    and @velocities.is_audible(strike.velocity)
    and @pedal.is_audible(strike.pedal)
    and @takes.has(strike.turn)
}

// A player loads and starts a recording even where it's faded to nothing.
pub fn Voice.without_fades(self) -> Voice {
  Voice {
    ..self,
    keys: Response { span: @keys.span },
    velocities: Response { span: @velocities.span },
    pedal: Response { span: @pedal.span },
  }
}

// The same voice, with the same fades, mapped to other keys.
pub fn Voice.on_keys(self, span: Span) -> Voice {
  Voice { ..self, keys: Response { ..@keys, span } }
}

// Returns the part of the area where the voice sounds on some take.
pub fn Voice.audible_part(self, area: Area) -> Area? {
  claim every strike: Strike {
    if area.has(strike) and @sounds(strike) { result is some(part) and part.has(strike) }
  }

  claim every strike: Strike {
    if result is some(part) and part.has(strike) and @takes.has(strike.turn) {
      area.has(strike) and @sounds(strike)
    }
  }

  Area {
    keys: try @keys.audible_part(area.keys),
    velocities: try @velocities.audible_part(area.velocities),
    pedal: try @pedal.audible_part(area.pedal),
  }
}

fn Voice.crossfades(self, other: Voice, strike: Strike) -> Bool {
  @keys.crossfades(other.keys, strike.key)
    or @velocities.crossfades(other.velocities, strike.velocity)
    or @pedal.crossfades(other.pedal, strike.pedal)
}

// Whether both sound on this strike, though the map doesn't declare that they should.
pub fn Voice.doubles(self, other: Voice, strike: Strike) -> Bool {
  // Declared layers and crossfades never count.
  claim if @layer != other.layer or @crossfades(other, strike) { not result }

  // A region that was pasted twice always counts, whatever its fades.
  claim if @region != other.region and other == (Voice { ..self, region: other.region }) {
    result == @sounds(strike)
  }

  // Only two regions that are both heard can double, and a release can't double a note.
  claim if result {
    @region != other.region and @sounds(strike) and other.sounds(strike)
  }

  claim if @trigger != other.trigger { not result }

  @region != other.region
    and @layer == other.layer
    and @trigger == other.trigger
    and @sounds(strike)
    and other.sounds(strike)
    and not @crossfades(other, strike)
}

// Returns false only if the two don't double at this key, strength and pedal position on any take.
pub fn Voice.may_double(self, other: Voice, strike: Strike) -> Bool {
  @region != other.region
    and @layer == other.layer
    and @trigger == other.trigger
    and @takes.may_meet(other.takes)
    and not @crossfades(other, strike)
}

// The usual crossfade, in which one region fades out just where the next fades in, is never an
// overlap on any strike. Each may have a second fade, on its far side.
pub proof fn matching_fades_never_double(lower: Voice, upper: Voice, axis: Axis, fade: Span) {
  require fade.low < fade.high
  require lower.response(axis).fade_out == fade, upper.response(axis).fade_in == fade
  require if lower.response(axis).fade_in is some(rise) { rise.low < fade.low }
  require if upper.response(axis).fade_out is some(fall) { fall.high > fade.high }
  claim every strike: Strike {
    not lower.doubles(upper, strike) and not upper.doubles(lower, strike)
  }
}

// Where the map declares no layer and no fade, nothing excuses two regions that share a strike.
pub proof fn undeclared_overlaps_always_double(one: Voice, other: Voice, strike: Strike) {
  require one.region != other.region, one.layer == other.layer, one.trigger == other.trigger
  require one == one.without_fades(), other == other.without_fades()
  claim one.doubles(other, strike) == (one.is_triggered(strike) and other.is_triggered(strike))
}

// Whether a crossfade is even possible here: one fades out and the other in, and one of them is in
// a fade now.
spec fn could_crossfade(one: Response, other: Response, value: Midi) -> Bool {
  (one.is_fading(value) or other.is_fading(value))
    and ((one.fade_out is not none and other.fade_in is not none)
      or (one.fade_in is not none and other.fade_out is not none))
}

// A fade on one side only excuses nothing, and nor does a crossfade away from its fades.
pub proof fn only_a_crossfade_excuses(one: Voice, other: Voice, strike: Strike) {
  require one.region != other.region, one.layer == other.layer, one.trigger == other.trigger
  require not could_crossfade(one.keys, other.keys, strike.key)
  require not could_crossfade(one.velocities, other.velocities, strike.velocity)
  require not could_crossfade(one.pedal, other.pedal, strike.pedal)
  claim one.doubles(other, strike) == (one.sounds(strike) and other.sounds(strike))
}

// Fades needn't line up. Inside either, a region that only fades out never doubles one that only
// fades in.
pub proof fn any_crossfade_excuses(lower: Voice, upper: Voice, axis: Axis, strike: Strike) {
  require lower.response(axis).fade_in is none, lower.response(axis).fade_out is not none
  require upper.response(axis).fade_in is not none, upper.response(axis).fade_out is none
  require lower.response(axis).is_fading(strike.value(axis))
    or upper.response(axis).is_fading(strike.value(axis))
  claim not lower.doubles(upper, strike) and not upper.doubles(lower, strike)
}

// Wherever one region is getting quieter and the other louder, they're crossfading, whatever else
// they do further along the axis.
pub proof fn trading_places_never_doubles(lower: Voice, upper: Voice, axis: Axis, strike: Strike) {
  require lower.response(axis).is_getting_quieter(strike.value(axis))
  require upper.response(axis).is_getting_louder(strike.value(axis))
  claim not lower.doubles(upper, strike) and not upper.doubles(lower, strike)
}

// Regions with the same fades rise and fall together, so a copy whose keys or takes were then
// edited still doubles its original wherever both are heard.
pub proof fn the_same_fades_excuse_nothing(one: Voice, other: Voice, strike: Strike) {
  require one.region != other.region, one.layer == other.layer, one.trigger == other.trigger
  require one.keys.has_fades_of(other.keys), one.velocities.has_fades_of(other.velocities)
  require one.pedal.has_fades_of(other.pedal)
  claim one.doubles(other, strike) == (one.sounds(strike) and other.sounds(strike))
}
