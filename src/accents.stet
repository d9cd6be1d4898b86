// Whether a recording is only missing because its accents are encoded differently in the inventory.
//
// That's so if the map's name and a row's meet once both are in Unicode's composed form. Finding
// that form may need the disk, so each region and the inventory keep their names' `respellings` as
// they're read, and `are_to_blame` compares them for the report.
import unicode
import ./instruments { Region }
import ./links { Finder }
import ./places { Place }
import ./recordings { Inventory }

// Returns the composed forms of a name, other than the `place` that it leads to. Most names have
// none. One may have two, since a link is only found under its own spelling.
pub fn respellings(edit finder: Finder, name: Str, place: Place) -> List<Place> {
  var forms: List<Place> = [place.composed()]
  composed = unicode.nfc(name)
  if composed != name { forms.push(finder.locate(composed).composed()) }
  forms.filter(form => form != place)
}

// The region's recording has to be one that isn't in the inventory.
pub fn are_to_blame(region: Region, inventory: Inventory) -> Bool {
  inventory.respellings.has(region.place)
    or region.respellings.any(
      form => inventory.get(form) is not none or inventory.respellings.has(form)
    )
}
