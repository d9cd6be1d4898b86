// How far a region moves its recording from the pitch that it was recorded at.
import ./midi { Midi }
import ./zones { Span }

pub type Semitones = Int where 0 <= it <= 127

// These limits are SFZ's.
pub type Transpose = Int where -127 <= it <= 127
pub type Cents = Int where -9600 <= it <= 9600
pub type CentsPerKey = Int where -1200 <= it <= 1200

pub const default_max_stretch: Semitones = 3

// `root` is the key that plays the recording unchanged, or none to take that from the recording.
pub data Tuning {
  root: Midi? = 60,
  transpose: Transpose = 0,
  tune: Cents = 0,
  cents_per_key: CentsPerKey = 100,
  max_stretch: Semitones = default_max_stretch,
}

// Half a semitone rounds toward zero, so that fine tuning doesn't tip a key over its limit.
fn nearest_semitone(cents: Int) -> Int { cents.sign() * ((cents.abs() + 49) / 100) }

// Returns how many semitones the recording is raised on this key.
pub fn Tuning.stretch(self, key: Midi, recorded: Midi) -> Int {
  nearest_semitone((key - (@root else recorded)) * @cents_per_key + @transpose * 100 + @tune)
}

// How many cents a player raises the recording on this key.
spec fn Tuning.shift(self, key: Int, recorded: Int) -> Int {
  100 * @transpose + @tune + @cents_per_key * (key - (@root else recorded))
}

// The recording is moved by more than half a semitone beyond the limit, up or down.
pub spec fn Tuning.is_too_far(self, key: Int, recorded: Int) -> Bool {
  limit = 100 * @max_stretch + 50
  not (-limit <= @shift(key, recorded) <= limit)
}

pub fn Tuning.overstretches(self, key: Midi, recorded: Midi) -> Bool {
  claim result == @is_too_far(key, recorded)

  // On an ordinary region, these are exactly the keys that are too far from the recorded pitch.
  claim if (@root else recorded) == recorded and @cents_per_key == 100 and -50 < @tune < 50 {
    result == not (recorded - @max_stretch <= key + @transpose <= recorded + @max_stretch)
  }

  @stretch(key, recorded).abs() > @max_stretch
}

// Returns each run of overstretched keys among `keys`.
pub fn Tuning.overstretched_runs(self, keys: Span, recorded: Midi) -> List<Span> {
  claim every key: Midi {
    (any run in result { run.has(key) }) == (keys.has(key) and @overstretches(key, recorded))
  }

  var runs = List<Span>(), first: Int = keys.low
  for key in keys.low..keys.high + 1 {
    invariant keys.low <= first <= key
    invariant first == key or (key <= keys.high and @overstretches(key, recorded))
    invariant every open: Midi {
      if first <= open < key { @overstretches(open, recorded) }
    }

    invariant every done: Midi {
      (any run in runs { run.has(done) })
        == (keys.low <= done < first and @overstretches(done, recorded))
    }

    if @overstretches(key, recorded) {
      if key < keys.high and @overstretches(key + 1, recorded) { continue }
      runs.push(Span { low: first, high: key })
    }

    first = key + 1
  }

  runs
}

// The map takes the recording for another pitch, and its root key plays over half a semitone out of
// tune. At exactly half, it's in tune only if the tuning overshoots.
pub spec fn Tuning.is_misrooted(self, recorded: Int) -> Bool {
  root = @root else return false
  sharp = 100 * (recorded - root) + 100 * @transpose + @tune
  is_in_tune = if root > recorded { -50 < sharp <= 50 } else { -50 <= sharp < 50 }
  root != recorded and @cents_per_key != 0 and not is_in_tune
}

// Returns the root if the map takes the recording for another pitch than it has, so that it plays
// out of tune. Transposing may make up the difference, and a fixed pitch makes no use of its root.
pub fn Tuning.mistaken_root(self, recorded: Midi) -> Midi? {
  claim result == if @is_misrooted(recorded) { @root } else { none }

  // Unless it's tuned on purpose, a region that passes plays each key at that key's own pitch.
  claim if result is none and @cents_per_key == 100 and @transpose == 0 and -50 <= @tune <= 50 {
    every key: Midi { 100 * recorded + @shift(key, recorded) == 100 * key + @tune }
  }

  root = try @root
  is_in_tune = root == recorded or root == recorded + @stretch(root, recorded)
  if is_in_tune or @cents_per_key == 0 { none } else { root }
}
