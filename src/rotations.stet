// Rotations of different lengths, heard together.
import ./zones { Take, Takes }

// Rotations of 97, 98, 99 and 100 takes only repeat together after 47 million strikes. A map whose
// faults depend on all four is refused, where listing them would use up the machine's memory.
pub const max_cycle = 1_000_000

pub data CycleTooLong {}

// Returns after how many strikes all of these rotations start again together.
pub fn common_cycle(rotations: [Takes]) -> Take {
  claim if succeeds {
    every rotation in rotations { result % rotation.cycle == 0 }
  }

  var cycle: Take = 1
  for rotation in rotations { cycle = least_common_multiple(cycle, rotation.cycle) }

  cycle
}

fn least_common_multiple(a: Take, b: Take) -> Take {
  claim if succeeds { result % a == 0 and result % b == 0 }

  factor = a / a.gcd(b)
  if factor > max_cycle / b { fail CycleTooLong {} }
  factor * b
}

// Wrapping around a long cycle keeps one's place in any short cycle that divides it.
pub proof fn wraps_twice(count: Int, long: Int, short: Int) {
  require count >= 0, long > 0, short > 0, long % short == 0
  claim count % long % short == count % short
}

fn shortest_period(pattern: [Bool]) -> Take {
  require pattern.size > 0
  claim result <= pattern.size and pattern.size % result == 0
  claim every at in 0..pattern.size { pattern[at] == pattern[at % result] }

  for period in 1..pattern.size {
    if pattern.size % period != 0 { continue }
    if every at in 0..pattern.size { pattern[at] == pattern[at % period] } { return period }
  }

  pattern.size
}

// Returns each run of marked takes, in a rotation as long as the pattern.
fn runs(pattern: [Bool]) -> List<Takes> {
  claim every run in result { run.cycle == pattern.size }
  claim every at in 0..pattern.size {
    pattern[at] == any run in result { run.first <= at + 1 <= run.last }
  }

  var found = List<Takes>(), first = 1
  for at, is_marked in pattern {
    invariant first == at + 1 or (at < pattern.size and pattern[at])
    invariant every open in first - 1..at { pattern[open] }
    invariant every run in found { run.cycle == pattern.size and run.last < first }
    invariant every done in 0..first - 1 {
      pattern[done] == any run in found { run.first <= done + 1 <= run.last }
    }

    if is_marked and pattern.get(at + 1) == true { continue }
    if is_marked {
      found.push(Takes { first, last: at + 1, cycle: pattern.size })
    }

    first = at + 2
  }

  found
}

// Describes the marked takes of a repeating pattern in the shortest rotation that fits, so that
// takes 2, 4 and 6 of 6 become take 2 of 2.
pub fn marked_takes(pattern: [Bool]) -> List<Takes> {
  require pattern.size > 0
  claim every turn: Take {
    pattern[(turn - 1) % pattern.size] == any takes in result { takes.has(turn) }
  }

  period = shortest_period(pattern)
  prove every turn: Take {
    pattern[(turn - 1) % pattern.size] == pattern[(turn - 1) % period]
  }

  runs(pattern[..period])
}
