fn from_piano(name: Str) -> Text { folder_of("/studio/piano/map.sfz").as_written(name).path }

test "a name counts from its folder, and .. steps up" {
  expect from_piano(each("a.wav", "old/../a.wav", `..\piano\a.wav`)) == "/studio/piano/a.wav"
  expect from_piano(".../..a.wav") == "/studio/piano/.../..a.wav"
}

test "nothing is above the root or a drive" {
  expect from_piano(each("../../../a.wav", "/../a.wav", `\a.wav`)) == "/a.wav"
  expect from_piano(`D:\..\..\a.wav`) == "D:/a.wav"
  expect folder_of("/map.sfz").as_written("a.wav").path == "/a.wav"
}

test "a drive is one letter, a colon and a slash, at the start of a name" {
  name = each("C:4.wav", "1:/a.wav", "mic:/a.wav", "old/D:/a.wav")
  expect from_piano(name) == "/studio/piano/{name}"
  expect from_piano("./D:/a.wav") == "/studio/piano/D:/a.wav"
  expect from_piano("d:/a.wav") == "d:/a.wav"
}

test "a folder on the disk may have a backslash in its name" {
  expect folder_of(`/a\b/map.sfz`).as_written("a.wav")
    != folder_of("/a/b/map.sfz").as_written("a.wav")
}
