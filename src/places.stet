// Where a name in a map or an inventory leads. Nothing here looks at the disk.

// A folder or a file, in its one spelling: any drive, such as D:, and then a slash before each
// name.
pub type Place { path: Text }

// `file` is an absolute path with no `.` or `..`, in which a backslash is just a character.
pub fn folder_of(file: Str) -> Place { Place { path: file.cut_last('/').0 } }

// Maps that are written on Windows have backslashes. Case is kept, since it matters on Linux.
fn with_slashes(name: Str) -> Text { name.replace("\\", "/") }

fn steps(path: Str) -> List<Str> { path.split('/').filter(step => step != "" and step != ".") }

// Leaves out the parts of a name that lead nowhere, such as `./`.
pub fn tidy(name: Str) -> Text {
  path = with_slashes(name)
  root = if path.starts_with("/") { "/" } else { "" }
  root + steps(path).join("/")
}

fn is_absolute(path: Str) -> Bool {
  path.starts_with("/") or (path.bytes is [drive, ':', '/', ..] and drive.is_letter())
}

// Returns where a name leads from this folder.
pub fn Place.follow(self, name: Str) -> Place {
  path = with_slashes(name)
  if is_absolute(path) and path.cut('/') is (drive, some(rest)) {
    return Place { path: drive }.walk(steps(rest))
  }

  @walk(steps(path))
}

// As on a disk, `..` at the top stays there.
fn Place.walk(self, way: [Str]) -> Place {
  claim if not way.has("..") { result.path.bytes == @path.bytes + way_down(way) }

  var path = @path
  for step in way {
    if step != ".." {
      path.add("/{step}")
    } else if path.find_last('/') is some(end) {
      path.truncate(end)
    }
  }

  Place { path }
}

spec fn way_down(way: [Str]) -> [u8] { way.flat_map(step => "/".bytes + step.bytes) }

// Maps in two folders that give one name mean two recordings, unless it can lead out of the folder.
pub proof fn folders_keep_names_apart(one: Place, other: Place, name: Str) {
  require one != other
  claim if with_slashes(name) returns path
      and not (path.starts_with("/") or path.has(':') or path.contains("..")) {
    one.follow(name) != other.follow(name)
  }
}
