fn takes(first: Take, last: Take, cycle: Take) -> Takes { Takes { first, last, cycle } }

fn cycle_of(lengths: [Take]) -> Take { common_cycle(lengths.map(length => takes(1, 1, length))) }

fn marked(pattern: Str) -> List<Takes> {
  if pattern.is_empty() { [] } else { marked_takes(pattern.bytes.map(mark => mark == 'x')) }
}

test "rotations start again together at their least common multiple" {
  expect cycle_of([]) == 1
  expect cycle_of([4, 6, 4, 1]) == 12
  expect cycle_of([97, 98, 99]) == 941_094
  expect cycle_of([97, 98, 99, 100]) fails CycleTooLong {}
}

test "marked takes are merged, in the shortest rotation" {
  expect marked("...").is_empty()
  expect marked("xxx") == [zones.every_take]
  expect marked(".x.x.x") == [takes(2, 2, 2)]
  expect marked("x.xx") == [takes(1, 1, 4), takes(3, 4, 4)]
}
