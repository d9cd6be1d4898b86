// The ways of playing that a map's key switches choose among.
import ./input { Mistake }
import ./instruments { Region }
import ./midi { Midi }
import ./zones { Area }

// What a region says about key switches.
pub data Switching {
  switch: Midi? = none,  // A region that names no switch plays in every articulation.
  default: Midi? = none,
  lowest_switch: Midi = 0,
  highest_switch: Midi = 127,
  label: Text = "",
}

// `switch` is none before any switch is pressed, and in a map that has no switches.
pub data Articulation { switch: Midi?, label: Text = "", range: Area }

pub fn Articulation.has(self, region: Region) -> Bool {
  region.switching.switch is none or region.switching.switch == @switch
}

// Returns the articulations in the order that they're reported. `range` is <control>'s.
pub fn of(regions: [Region], range: Area) -> List<Articulation> {
  switches = Set.of(regions.filter_map(region => region.switching.switch)).keys().sorted()
  default = regions.filter_map(region => region.switching.default).first()
  for region in regions {
    check_switch(region.switching, region.line)
    check_agrees("sw_default", region.switching.default, default, region.line)
  }

  switched = switches.map(switch => Articulation { switch, label: label(regions, switch), range })
  if switches.any(switch => switch == default) { return switched }
  [Articulation { switch: none, range }] + switched
}

fn label(regions: [Region], switch: Midi) -> Text {
  labeled = regions.first_where(
    region => region.switching.switch == switch and not region.switching.label.is_empty()
  )
  labeled?.switching.label else ""
}

fn check_switch(own: Switching, line: Int) {
  switch = own.switch else return
  (low, high) = (own.lowest_switch, own.highest_switch)
  if not (low <= switch <= high) {
    fail Mistake { line, message: "sw_last={switch} is outside sw_lokey={low} to sw_hikey={high}" }
  }
}

fn check_agrees(name: Str, own: Midi?, decided: Midi?, line: Int) {
  if own is some(key) and decided is some(earlier) and key != earlier {
    fail Mistake { line, message: "{name}={key} disagrees with an earlier {name}={earlier}" }
  }
}
