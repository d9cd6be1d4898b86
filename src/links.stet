// Where a name leads once the links among its folders are followed. This looks at the disk, but
// reads no file.
import file_details
import io
import system
import ./places { Place }

const max_links = 40  // Linux takes any more in a row for a loop.

// Follows the names in one map or inventory. Each way to a folder is only looked at once.
pub type Finder { home: Place, folders: Map<(Place, Text), Place> = Map() }

// `home` is the folder that names count from.
pub fn Finder.new(home: Place) -> Finder { Finder { home } }

// Returns the place of the recording that a name leads to. Its last step is the recording itself,
// which isn't followed even if it's a link.
pub fn Finder.locate(edit self, name: Str) -> Place {
  (start, path) = @home.route(name)
  steps = places.steps(path)
  file = steps.last() else return start
  way = steps[..steps.size - 1]
  folder = @folders.get_or_insert_by((start, way.join("/")), () => walk_through_links(start, way))
  folder.walk([file])
}

fn walk_through_links(start: Place, way: [Str]) -> Place {
  var folder = start
  for step in way { folder = enter(folder, step) }
  folder
}

// Takes one step, through any links. A link is followed even if its drive is unplugged, or `..`
// after it would lead back to the wrong folder. A loop leads nowhere, and is taken as written.
fn enter(folder: Place, step: Str) -> Place {
  var place = folder, ahead: List<Text> = [step], followed = 0
  while ahead.pop() is some(next) {
    entered = place.walk([next])
    target = link_target(entered) else {
      place = entered
      continue
    }

    followed += 1
    if followed > max_links { return folder.walk([step]) }
    if target.starts_with("/") { place = places.disk_root }
    for further in reverse places.steps(target) { ahead.push(further) }
  }

  place
}

// Returns none for anything but a link, and so for what doesn't exist or can't be looked into.
fn link_target(place: Place) -> Text? {
  path = system.any_path(try place.on_disk())
  {
    if io.stat_no_follow(path)?.kind != :link { return none }
    system.decode_file_name(file_details.link_target(path))
  } catch _ {
    none
  }
}
