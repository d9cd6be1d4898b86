import system { FakeDisk }

with Fs, Disk, FileInfo, FileControl = FakeDisk.new()

// /piano/samples is a link to /drive/samples.
fn make_piano() {
  io.make_folders("/piano")
  io.make_folders("/drive/samples")
  file_details.make_symlink("/drive/samples", "/piano/samples")
}

fn from_piano(name: Str) -> Text? {
  var finder = Finder.new(places.folder_of("/piano/map.sfz"))
  Text(try finder.locate(name).on_disk())
}

test "a recording that's itself a link isn't followed" {
  make_piano()
  file_details.make_symlink("/drive/samples/a.wav", "/piano/a.wav")
  expect from_piano(each("a.wav", "a.wav/", "a.wav/.")) == "/piano/a.wav"
  expect from_piano("samples") == "/piano/samples"
}

test "a folder that doesn't exist is taken as written, and links after it are still followed" {
  make_piano()
  expect from_piano("gone/samples/a.wav") == "/piano/gone/samples/a.wav"
  expect from_piano(`gone\..\samples\gone\a.wav`) == "/drive/samples/gone/a.wav"
}

test "a folder that can't be looked into is taken as written" {
  make_piano()
  file_details.make_symlink("/piano", "/drive/samples/back")
  file_details.chmod("/drive/samples", 0)
  expect from_piano("samples/back/a.wav") == "/drive/samples/back/a.wav"
}

test "a link that leads around in a loop is taken as written" {
  make_piano()
  file_details.make_symlink("ring", "/piano/round")
  file_details.make_symlink(system.any_path(each("round", "ring", "gone/../round")), "/piano/ring")
  expect from_piano("round/a.wav") == "/piano/round/a.wav"
}

test "a name with a drive letter is taken as written" {
  make_piano()
  io.make_folders("D:")
  file_details.make_symlink("/drive/samples", "D:/samples")
  var finder = Finder.new(places.disk_root)
  name = each("D:/samples/a.wav", "D:/piano/samples/../a.wav")
  expect finder.locate(name) == places.disk_root.as_written(name)
}

test "a link to an unplugged drive still leads there" {
  make_piano()
  io.remove_tree("/drive")
  expect from_piano("samples/../a.wav") == "/drive/a.wav"
}

test "a name keeps its case, even on a disk that doesn't" {
  Fs.ignores_case = true
  make_piano()
  expect from_piano("../DRIVE/a.wav") == "/DRIVE/a.wav"
}

test "a backslash in a link is just a character" {
  make_piano()
  file_details.make_symlink(system.any_path(`a\b`), "/piano/odd")
  expect from_piano("odd/a.wav") == `/piano/a\b/a.wav`
}
