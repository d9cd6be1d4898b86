// Compares the checker with a model that tries every strike in turn. The maps go in as text, so
// this also covers what the claims leave out: reading, which regions are blamed, and how far ranges
// merge.
import random

// Each axis has four values, so that regions often meet. The pedal's are the highest.
const lowest_value = 124

data ModelAxis { span: (Int, Int), rise: (Int, Int)?, fall: (Int, Int)? }

data ModelRegion {
  axes: List<ModelAxis>,
  position: Int,
  length: Int,
  layer: Int,
  is_release: Bool,
  is_listed: Bool,
}

fn draw_pair(edit rng: random.Rng) -> (Int, Int) {
  (a, b) = (lowest_value + rng.below(4), lowest_value + rng.below(4))
  (min(a, b), max(a, b))
}

fn draw_axis(edit rng: random.Rng) -> ModelAxis {
  span = if rng.below(2) == 0 { draw_pair(edit rng) } else { (0, 127) }
  (fade, shape) = (draw_pair(edit rng), rng.below(4))
  ModelAxis {
    span,
    rise: if shape == 0 and fade.0 < fade.1 { fade } else { none },
    fall: if shape == 1 and fade.0 < fade.1 { fade } else { none },
  }
}

fn draw_region(edit rng: random.Rng) -> ModelRegion {
  length = 1 + rng.below(3)
  ModelRegion {
    axes: List.filled_by(3, _ => draw_axis(edit rng)),
    position: 1 + rng.below(length),
    length,
    layer: rng.below(4) / 3,
    is_release: rng.below(6) == 0,
    is_listed: rng.below(4) > 0,
  }
}

fn ModelRegion.written(self) -> Text {
  var text = "<region> seq_position={@position} seq_length={@length} check_layer={@layer}"
  if @is_release { text.add(" trigger=release") }
  if not @is_listed { text.add(" sample=lost.wav") }
  for at, name in ["key", "vel", "cc64"] {
    axis = @axes[at]
    text.add(" lo{name}={axis.span.0} hi{name}={axis.span.1}")
    if axis.rise is some((low, high)) { text.add(" xfin_lo{name}={low} xfin_hi{name}={high}") }
    if axis.fall is some((low, high)) { text.add(" xfout_lo{name}={low} xfout_hi{name}={high}") }
  }

  text
}

fn value(strike: Strike, axis: Int) -> Int { [strike.key, strike.velocity, strike.pedal][axis] }

fn ModelRegion.is_started(self, strike: Strike) -> Bool {
  strike.turn % @length == @position % @length
    and every at, axis in @axes { axis.span.0 <= value(strike, at) <= axis.span.1 }
}

fn ModelRegion.is_heard(self, strike: Strike) -> Bool {
  for at, axis in @axes {
    if axis.rise is some((low, _)) and value(strike, at) <= low { return false }
    if axis.fall is some((_, high)) and value(strike, at) >= high { return false }
  }

  @is_started(strike)
}

fn ModelRegion.hands_over(self, next: ModelRegion, strike: Strike) -> Bool {
  for at in 0..3 {
    (some(fall), some(rise)) = (@axes[at].fall, next.axes[at].rise) else continue
    if [fall, rise].any(fade => fade.0 <= value(strike, at) <= fade.1) { return true }
  }

  false
}

fn ModelRegion.clashes(self, other: ModelRegion, strike: Strike) -> Bool {
  (@layer, @is_release) == (other.layer, other.is_release)
    and @is_heard(strike)
    and other.is_heard(strike)
    and not (@hands_over(other, strike) or other.hands_over(self, strike))
}

// Returns the regions to blame, or none if the strike doesn't have this fault.
fn model(fault: Fault, regions: [ModelRegion], strike: Strike) -> List<Size>? {
  if fault == :hole and regions.all(region => region.is_release or not region.is_heard(strike)) {
    return []
  }

  var blamed = List<Size>()
  for at, region in regions {
    is_blamed = match fault {
      :overlap => regions.count(other => region.clashes(other, strike)) > 1
      :missing_recording => not region.is_listed and region.is_started(strike)
      :overstretched => region.is_listed and region.is_heard(strike) and strike.key != 125
      else => false
    }

    if is_blamed { blamed.push(at) }
  }

  if blamed.is_empty() { none } else { blamed }
}

// One more value on each axis stands for all that are lower.
fn every_strike() -> List<Strike> {
  var strikes = List<Strike>()
  for key in lowest_value - 1..=127 {
    for velocity in lowest_value - 1..=127 {
      for pedal in lowest_value - 1..=127 {
        for turn in 1..=7 { strikes.push(Strike { key, velocity, pedal, turn }) }
      }
    }
  }

  strikes
}

test "each faulty strike is in one range, which is fully merged and blames the right regions" (
  seed: u32,
) {
  var rng = random.new(seed)
  regions = List.filled_by(rng.below(10), _ => draw_region(edit rng))
  instrument = instruments.parse("""
    <control> check_lokey={lowest_value} check_lovel={lowest_value}
    <group> sample=a.wav pitch_keycenter=125 check_stretch=0
    {regions.map(region => region.written()).join("\n")}
    """)
  inventory = recordings.parse("file,frames,pitch\na.wav,10,125")

  for fault in [Fault.hole, :overlap, :missing_recording, :overstretched] {
    patches = find(fault, instrument, inventory)
    var blamed = List.filled(patches.size, Set<Size>())
    for strike in every_strike() {
      is_checked = fault == :missing_recording or min(strike.key, strike.velocity) >= lowest_value
      expected = if is_checked { model(fault, regions, strike) } else { none }
      expect patches.count(patch => patch.zone.has(strike)) == if expected is none { 0 } else { 1 }
      if expected is some(culprits)
          and patches.find_where(patch => patch.zone.has(strike)) is some(at) {
        blamed[at].extend(culprits)
      }
    }

    expect patches.map(patch => patch.regions) == blamed
    for patch in patches {
      for axis in zones.Axis.all {
        expect patches.all(other => patch.zone.joined(other.zone, axis) is none)
      }
    }
  }
}
