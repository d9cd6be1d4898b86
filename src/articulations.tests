import ./places

fn articulations_of(map: Str) -> List<Articulation> {
  instruments.parse("<global> sample=a {map}", places.folder_of("/map.sfz")).articulations
}

fn switches_of(map: Str) -> List<Midi?> { articulations_of(map).map(found => found.switch) }

fn refusal(map: Str) -> Text {
  _ = articulations_of(map) catch mistake { return "{mistake.line}: {mistake.message}" }
  "accepted"
}

test "a map without switches has one articulation" {
  expect switches_of(each("", "<region>", "<region> sw_default=24", "<group> sw_last=24")) == [none]
}

test "switches are inherited, and listed once from the lowest" {
  expect switches_of("sw_default=d1 sw_last=26 <region> <region> sw_last=c1 <region>") == [24, 26]
}

test "any one region's default decides where the map loads" {
  expect switches_of("<region> sw_last=24 <region> sw_default=24 <region>") == [24]
}

test "a map loads before any switch, unless its default is one" {
  default = each("", "sw_default=25", "<group> sw_default=24")
  expect switches_of("<region> sw_last=24 {default}") == [none, 24]
}

test "the first region that disagrees on the default is refused" {
  expect refusal(
    "<region> sw_default=24 <region> sw_default=c1\n<region> sw_default=25\n<region> sw_default=26"
  ) == "2: sw_default=25 disagrees with an earlier sw_default=24"
}

test "a switch is a key" {
  name = each("sw_last", "sw_default", "sw_lokey", "sw_hikey")
  expect refusal("{name}=128") == "1: {name}=128 must be a key from 0 to 127, or C-1 to G9"
}

test "a switch's label is the first that isn't empty, among its own regions" {
  found = articulations_of("""
    sw_label=Shared <region>
    <group> sw_last=24 <region> sw_label= <region> sw_label=Long bow <region> sw_label=Arco
    <group> sw_last=25 <region>
    <group> sw_last=26 <region> sw_label=
    """)
  expect found.map(articulation => articulation.label) == ["", "Long bow", "Shared", ""]
}

test "a switch has to lie in its own region's range of switches" {
  expect refusal(
    "<region> sw_last=0 <region> sw_last=127 <region> sw_lokey=24 sw_hikey=24 sw_last=24"
  ) == "accepted"
  switch = each(23, 26)
  expect refusal("sw_lokey=24 sw_hikey=25 <region>\n<region> sw_last={switch}")
    == "2: sw_last={switch} is outside sw_lokey=24 to sw_hikey=25"
}
