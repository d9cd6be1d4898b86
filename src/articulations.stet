// The ways of playing that a map's key switches choose among.
import ./input { Mistake }
import ./instruments { Region }
import ./midi { Midi }
import ./zones { Area, Span }

// The settings for key switches.
pub data Switching {
  switch: Midi? = none,  // A region that names no switch plays in every articulation.
  default: Midi? = none,
  lowest_switch: Midi = 0,
  highest_switch: Midi = 127,
  label: Text = "",
  check_lokey: Midi? = none,
  check_hikey: Midi? = none,
}

// What a region says about key switches, or a header that gives sw_last and has no region under it.
// `section` is its position among the map's sections, since a line may have several.
pub data Declaration { section: Size, line: Int, switching: Switching }

// `switch` is none before any switch is pressed, and in a map that has no switches.
pub data Articulation { switch: Midi?, label: Text = "", range: Area }

pub fn Articulation.has(self, region: Region) -> Bool {
  region.switching.switch is none or region.switching.switch == @switch
}

pub spec fn is_switch(declarations: [Declaration], key: Midi?) -> Bool {
  key is not none and any given in declarations { given.switching.switch == key }
}

// Each switch has an articulation. There's one more unless the map's default is a switch.
pub spec fn are_complete(listed: [Articulation], declarations: [Declaration]) -> Bool {
  (every key: Midi {
    (any articulation in listed { articulation.switch == key }) == is_switch(declarations, key)
  })
    and (any articulation in listed { articulation.switch is none })
      == every given in declarations { not is_switch(declarations, given.switching.default) }
}

// The range has the ends that the switch's declarations give, and is otherwise <control>'s.
pub spec fn is_declared(
  range: Area,
  switch: Midi?,
  declarations: [Declaration],
  control: Area,
) -> Bool {
  if switch is none { return range == control }
  range == (Area { ..control, keys: range.keys })
    and (every given in declarations {
      if given.switching.switch == switch {
        (given.switching.check_lokey is none or given.switching.check_lokey == range.keys.low)
          and (given.switching.check_hikey is none
            or given.switching.check_hikey == range.keys.high)
      }
    })
    and (range.keys.low == control.keys.low or any given in declarations {
      given.switching.switch == switch and given.switching.check_lokey is not none
    })
    and (range.keys.high == control.keys.high or any given in declarations {
      given.switching.switch == switch and given.switching.check_hikey is not none
    })
}

// What a switch's declarations decide between them. Its declared keys may still run backward.
data Switch {
  key: Midi,
  label: Text,
  low_key: Midi,
  high_key: Midi,
  settled_on: Int,  // The line by which declarations have decided all that they will of those keys.
}

// Returns the articulations in the order that they're reported. `declarations` are in the map's
// order, and `range` is <control>'s.
pub fn of(declarations: [Declaration], range: Area) -> List<Articulation> {
  claim if succeeds { are_complete(result, declarations) }
  claim if succeeds {
    every articulation in result {
      is_declared(articulation.range, articulation.switch, declarations, range)
    }
  }

  keys = switch_keys(declarations)
  switches = keys.map(key => gather(declarations, key, range.keys))
  default = declarations.filter_map(given => given.switching.default).first()
  for given in declarations {
    check_declaration(given.switching, given.line, switches, default)
  }

  switched = switches.map(switch => Articulation {
    switch: switch.key,
    label: switch.label,
    range: Area { ..range, keys: Span { low: switch.low_key, high: switch.high_key } },
  })

  if keys.any(key => key == default) { return switched }
  [Articulation { switch: none, range }] + switched
}

fn switch_keys(declarations: [Declaration]) -> List<Midi> {
  claim every key: Midi { result.has(key) == is_switch(declarations, key) }

  Set.of(declarations.filter_map(given => given.switching.switch)).keys().sorted()
}

// The first to give a setting decides it, and `control` has the ends that none gives.
fn gather(declarations: [Declaration], key: Midi, control: Span) -> Switch {
  labeled = first_to_give(declarations, key, own => not own.label.is_empty())
  low = first_to_give(declarations, key, own => own.check_lokey is not none)
  high = first_to_give(declarations, key, own => own.check_hikey is not none)
  Switch {
    key,
    label: labeled?.switching.label else "",
    low_key: low?.switching.check_lokey else control.low,
    high_key: high?.switching.check_hikey else control.high,
    settled_on: max(low?.line else 0, high?.line else 0),
  }
}

fn first_to_give(
  declarations: [Declaration],
  key: Midi,
  gives: fn(Switching) -> Bool,
) -> read Declaration? {
  declarations.first_where(given => given.switching.switch == key and gives(given.switching))
}

fn check_declaration(own: Switching, line: Int, switches: [Switch], default: Midi?) {
  check_agrees("sw_default", own.default, default, line)
  switch = switches.first_where(switch => switch.key == own.switch) else {
    if own.check_lokey is none and own.check_hikey is none { return }
    fail Mistake { line, message: "a region can't have check_lokey or check_hikey without sw_last" }
  }

  (key, lowest, highest) = (switch.key, own.lowest_switch, own.highest_switch)
  if not (lowest <= key <= highest) {
    fail Mistake {
      line,
      message: "sw_last={key} is outside sw_lokey={lowest} to sw_hikey={highest}",
    }
  }

  (low, high) = (switch.low_key, switch.high_key)
  check_agrees("check_lokey", own.check_lokey, low, line)
  check_agrees("check_hikey", own.check_hikey, high, line)
  if low > high and line >= switch.settled_on {
    fail Mistake {
      line,
      message: "check_lokey={low} is above check_hikey={high} for sw_last={key}",
    }
  }
}

fn check_agrees(name: Str, own: Midi?, decided: Midi?, line: Int) {
  if own is some(key) and decided is some(earlier) and key != earlier {
    fail Mistake { line, message: "{name}={key} disagrees with an earlier {name}={earlier}" }
  }
}
