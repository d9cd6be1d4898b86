// Compares the printed report with a model that tries every strike, on drawn maps. This covers what
// the claims leave out: reading, inheriting, which regions are blamed, how far ranges merge, and
// the words that they're printed in.
import server/scenarios { run_command, write_file }
import ../drawing { DrawnMap }
import ../main { with_studio }
import ../model { Blame }
import ../reading { Range }

test "the printed report agrees with a model that tries every strike" (seed: u32) with scenarios {
  expect_modeled_report(drawing.draw(seed))
}

test "the report of a map with key switches agrees with the model" (seed: u32) with scenarios {
  expect_modeled_report(drawing.draw_switched(seed))
}

test "the report of a humanized map agrees with the model" (seed: u32, has_switches: Bool)
    with scenarios {
  map = if has_switches { drawing.draw_switched(seed) } else { drawing.draw(seed) }
  expect_modeled_report(map.humanized(seed))
}

fn expect_modeled_report(map: DrawnMap) {
  articulations = model.articulations(map)
  switches = articulations.filter(articulation => articulation.switch is not none)
  unchecked = model.unchecked(map)
  with_studio(() => {
    write_file("drawn.sfz", map.text())
    write_file("drawn.csv", map.inventory())
    run = run_command("-i drawn.csv drawn.sfz")
    expect run.stderr == ""

    var lines = run.stdout.lines()
    if not unchecked.is_empty() {
      expect lines.remove(lines.size - 2) == "  not checked: {unchecked.join(", ")}"
    }

    expect lines[1..1 + switches.size].map(reading.switch)
      == switches.map(switch => (switch.name, switch.range[0]))
    ranges = reading.ranges(lines[1 + switches.size..lines.size - 1])
    verdict = if ranges.is_empty() { "no faults" } else { ranges.size.with_noun("fault", "faults") }
    expect lines.last() == "drawn.sfz: {verdict}"
    expect run.exit_code == if ranges.is_empty() { 0 } else { 1 }
    expect ranges.all(range => ranges.all(next => not range.could_join(next)))
    expect_grouped(ranges, articulations.map(articulation => articulation.name))
    expect_modeled(ranges, map)
  })
}

// No range is repeated for every articulation, and those of one title are in order.
fn expect_grouped(ranges: [Range], names: [Text]) {
  for range in ranges {
    alike = ranges.filter(other => other.title == range.title)
    repeats = alike.count(
      other => (other.spans, other.takes, other.cycle) == (range.spans, range.takes, range.cycle)
    )
    expect if range.only_in is none { repeats == 1 } else { repeats < names.size }

    positions = alike.map(other => {
      group = names.find_where(name => name == other.only_in) else -1
      (group, other.spans[0].0, other.spans[1].0, other.spans[2].0, other.takes.0)
    })

    expect positions.is_sorted()
  }
}

fn expect_modeled(ranges: [Range], map: DrawnMap) {
  checked = model.check(map)
  for (blow, faults) in checked {
    titles = ranges.filter(range => range.has(blow)).map(range => range.title)
    expect (blow, titles.sorted()) == (blow, faults.keys().sorted())
  }

  for range in ranges {
    // Otherwise a range could be wrong between two of the values that the model tries.
    for axis, (low, high) in range.spans {
      steps = model.steps(map, axis)
      expect low <= high and steps.has(low) and (high == 127 or steps.has(high + 1))
    }

    inside = checked.filter(((blow, _)) => range.has(blow))
    expect_blamed(range.blames, inside.flat_map(((_, faults)) => faults[range.title]))
  }
}

fn expect_blamed(printed: [Text], blames: [Blame]) {
  lines = Set.of(blames.map(blame => blame.line)).keys().sorted()
  expect printed.size == lines.size
  for at, line in lines {
    own = blames.filter(blame => blame.line == line)
    worst = own.map(blame => blame.severity).max()
    expect own.any(blame => blame.severity == worst and printed[at].starts_with(blame.start))
  }
}
