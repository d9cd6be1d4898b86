import ./places

fn articulations_of(map: Str) -> List<Articulation> {
  instruments.parse("<global> sample=a {map}", places.folder_of("/map.sfz")).articulations
}

fn switches_of(map: Str) -> List<Midi?> { articulations_of(map).map(found => found.switch) }

fn switch_refusal(map: Str) -> Text { input.refusal(() => articulations_of(map)) }

test "a map without switches has one articulation" {
  expect switches_of(each("", "<region>", "<region> sw_default=24")) == [none]
}

test "a header that gives sw_last is a switch if no region is under it" {
  expect switches_of(each("sw_last=24", "<master> sw_last=24", "<group> sw_last=24")) == [none, 24]
  expect switches_of("<master> sw_last=24 <group> sw_last=25 <master> <region>") == [none, 24, 25]
  expect switches_of("<master> sw_last=24 <group> <group> sw_last=25 <region>") == [none, 25]
  expect switches_of("<group> sw_last=24 <control> <curve> <region> sw_last=25") == [none, 25]
}

test "a header with no region is refused as a region there would be, but only over its switch" {
  setting = each("sw_default=25", "check_lokey=61", "check_hikey=59", "sw_lokey=25")
  start = "<region> sw_default=24 sw_last=24 check_lokey=60\n"
  lost = "sw_last=24 {setting}\n<group> <region> sw_default=26"
  expect switch_refusal("{start}<group> {lost}").starts_with("2: ")
  expect switch_refusal("{start}<group> {lost}") == switch_refusal("{start}<region> {lost}")
  expect switch_refusal("<global> sw_last=24 hivel=0 lokey=61 hikey=60 seq_position=2")
    == "accepted"
}

test "switches are inherited, and listed once from the lowest" {
  expect switches_of("sw_default=d1 sw_last=26 <region> <region> sw_last=c1 <region>") == [24, 26]
}

test "any one region's default decides where the map loads" {
  expect switches_of("<region> sw_last=24 <region> sw_default=24 <region>") == [24]
}

test "a map loads before any switch, unless its default is one" {
  default = each("", "sw_default=25", "<group> sw_default=24")
  expect switches_of("<region> sw_last=24 {default}") == [none, 24]
}

test "the first region that disagrees on the default is refused" {
  expect switch_refusal(
    "<region> sw_default=24 <region> sw_default=c1\n<region> sw_default=25\n<region> sw_default=26"
  ) == "2: sw_default=25 disagrees with an earlier sw_default=24"
}

test "the settings of a switch are keys" {
  name = each("sw_last", "sw_default", "sw_lokey", "sw_hikey", "check_lokey", "check_hikey")
  expect switch_refusal("{name}=128") == "1: {name}=128 must be a key from 0 to 127, or C-1 to G9"
}

test "a switch's label is the first that isn't empty, among its own regions" {
  found = articulations_of("""
    sw_label=Shared <region>
    <group> sw_last=24 <region> sw_label= <region> sw_label=Long bow <region> sw_label=Arco
    <group> sw_last=25 <region>
    <group> sw_last=26 <region> sw_label=
    """)
  expect found.map(articulation => articulation.label) == ["", "Long bow", "Shared", ""]
}

test "headers with no regions have their say in the map's order, even on one line" {
  map = each(
    "<group> sw_last=24 sw_label=First <group> <region> sw_last=24 sw_label=Second",
    "<region> sw_last=24 sw_label=First <group> sw_last=24 sw_label=Second",
    "<master> sw_last=24 sw_label=First <group> sw_last=24 sw_label=Second <group>",
  )
  expect articulations_of(map).map(found => found.label) == ["", "First"]
}

test "a switch has to lie in its own region's range of switches" {
  expect switch_refusal(
    "<region> sw_last=0 <region> sw_last=127 <region> sw_lokey=24 sw_hikey=24 sw_last=24"
  ) == "accepted"
  switch = each(23, 26)
  expect switch_refusal("sw_lokey=24 sw_hikey=25 <region>\n<region> sw_last={switch}")
    == "2: sw_last={switch} is outside sw_lokey=24 to sw_hikey=25"
}

test "one region decides an end of its articulation's keys, and <control> the rest" {
  found = articulations_of("""
    <control> check_lokey=10 check_hivel=99
    <region> sw_last=24 <region> sw_last=24 check_lokey=50 <region> sw_last=24 check_lokey=50
    <group> sw_last=25 check_lokey=80 <region> <region> check_hikey=90
    <group> sw_last=26 <region>
    <control> check_lokey=60 check_hikey=70
    """)
  expect found.map(one => (one.range.keys.low, one.range.keys.high))
    == [(60, 70), (50, 70), (80, 90), (60, 70)]
  expect found.all(one => one.range.velocities == Span { low: 1, high: 99 })
}

test "only a region with a switch may declare keys" {
  name = each("check_lokey", "check_hikey")
  expect switch_refusal("{name}=60 <region> sw_last=24\n<region>")
    == "2: a region can't have check_lokey or check_hikey without sw_last"
}

test "the first region that disagrees on its articulation's keys is refused" {
  name = each("check_lokey", "check_hikey")
  expect switch_refusal(
    "sw_last=24 <region> {name}=60 <region> sw_last=25 {name}=61\n<region> {name}=61"
  ) == "2: {name}=61 disagrees with an earlier {name}=60"
}

test "keys that run backward are refused at the region that settles them" {
  expect switch_refusal(
    "sw_last=24 <region>\n<region> check_lokey=61\n<region> check_hikey=60\n<region>"
  ) == "3: check_lokey=61 is above check_hikey=60 for sw_last=24"
  expect switch_refusal(
    "sw_last=24 <region>\n<region> check_lokey=61\n<region> <control> check_hikey=60"
  ) == "2: check_lokey=61 is above check_hikey=60 for sw_last=24"
}

test "of several regions at fault, the first in the map is named" {
  faults = [
    "sw_last=26 check_lokey=61",
    "sw_last=25 check_lokey=61",
    "sw_last=24 sw_lokey=25",
    "check_lokey=0",
    "sw_default=1",
  ]
  regions = "<region> {each(faults)}\n<region> {each(faults)}"
  expect switch_refusal("<region> sw_default=0\n{regions} <control> check_hikey=60")
    .starts_with("2: ")
}
