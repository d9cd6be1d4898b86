// Where a name in a map or an inventory leads as it's written. Nothing here looks at the disk.
import unicode

// A folder or a file, in its one spelling: any drive, such as D:, and then a slash before each
// name.
pub type Place { path: Text }

pub const disk_root = Place { path: "" }

// Returns none for the root, and for a place that has a drive.
pub fn Place.on_disk(self) -> Str? {
  if @path.starts_with("/") { @path } else { none }
}

// Spells each accent in Unicode's composed form. On most disks, that makes it another place.
pub fn Place.composed(self) -> Place { Place { path: unicode.nfc(@path) } }

// `file` is an absolute path with no `.` or `..`, in which a backslash is just a character.
pub fn folder_of(file: Str) -> Place { Place { path: file.cut_last('/').0 } }

// Maps that are written on Windows have backslashes. Case is kept, since it matters on Linux.
fn with_slashes(name: Str) -> Text { name.replace("\\", "/") }

pub fn steps(path: Str) -> List<Str> { path.split('/').filter(step => step != "" and step != ".") }

// Leaves out the parts of a name that lead nowhere, such as `./`.
pub fn tidy(name: Str) -> Text {
  path = with_slashes(name)
  root = if path.starts_with("/") { "/" } else { "" }
  root + steps(path).join("/")
}

fn is_absolute(path: Str) -> Bool {
  path.starts_with("/") or (path.bytes is [drive, ':', '/', ..] and drive.is_letter())
}

// Returns the folder that a name starts in, which is this one unless it's absolute, and the way on
// from there.
pub fn Place.route(self, name: Str) -> (Place, Text) {
  path = with_slashes(name)
  if is_absolute(path) and path.cut('/') is (drive, some(rest)) {
    return (Place { path: drive }, rest)
  }

  (self, path)
}

// Returns where a name would lead from this folder if there were no links. That's only used to spot
// repeated rows. Recordings are found by `Finder.locate`, in links.stet.
pub fn Place.as_written(self, name: Str) -> Place {
  (start, way) = @route(name)
  start.walk(steps(way))
}

// As it's written, one name in two folders leads to two places, unless it can lead out of them.
// Links may still bring those together. The rule on folders is `no_recording_stands_in`.
pub proof fn written_names_differ_by_folder(one: Place, other: Place, name: Str) {
  require one != other
  claim if with_slashes(name) returns path
      and not (path.starts_with("/") or path.has(':') or path.contains("..")) {
    one.as_written(name) != other.as_written(name)
  }
}

// As on a disk, `..` at the top stays there.
pub fn Place.walk(self, way: [Str]) -> Place {
  claim if not way.has("..") { result.path.bytes == @path.bytes + way_down(way) }

  var path = @path
  for step in way {
    if step != ".." {
      path.add("/{step}")
    } else if path.find_last('/') is some(end) {
      path.truncate(end)
    }
  }

  Place { path }
}

spec fn way_down(way: [Str]) -> [u8] { way.flat_map(step => "/".bytes + step.bytes) }

// The rule on folders: a recording in one never stands in for one in another. This is about the
// last step of `Finder.locate`, once links have been followed to the recording's folder.
pub proof fn no_recording_stands_in(one: Place, file: Str, other: Place, other_file: Str) {
  require file != "..", other_file != "..", not file.has('/'), not other_file.has('/')
  claim if one.walk([file]) == other.walk([other_file]) { one == other and file == other_file }
}
