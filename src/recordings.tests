import file_details
import io
import system { FakeDisk }

with Fs, Disk, FileInfo, FileControl = FakeDisk.new()

const studio = places.folder_of("/studio/list.csv")

fn inventory_refusal(text: Str) -> Text { input.refusal(() => parse(text, studio)) }

test "columns are found by name, as a spreadsheet saves them" {
  inventory = parse(
    "\u{FEFF}Pitch, File,mic,Frames\r\nF#4,\"a, soft.wav\",x, 900\r\n,thump.wav,y,20\r\n",
    studio,
  )
  expect inventory.get(studio.as_written("a, soft.wav")) == Recording { frames: 900, pitch: 66 }
  expect inventory.get(studio.as_written("thump.wav")) == Recording { frames: 20, pitch: none }
}

test "a name matches however its folders are separated, but only in its own case" {
  inventory = parse("file,frames,pitch\n./piano/a.wav,1,60", studio)
  expect inventory.get(studio.as_written(each("piano/a.wav", `piano\a.wav`, "piano//./a.wav")))
    is not none
  expect inventory.get(studio.as_written(each("piano/A.wav", "/piano/a.wav", "a.wav"))) is none
}

test "a damaged inventory is refused" {
  head = "file,frames,pitch\na,1,60\n"
  expect inventory_refusal("") == "1: no column is named file"
  expect inventory_refusal("file,frames") == "1: no column is named pitch"
  expect inventory_refusal(head + "./a,2,60") == "3: a is listed twice"
  expect inventory_refusal(head + "b,2")
    == "3: a row has a different number of cells than the header"
  expect inventory_refusal("file,frames,pitch,Frames\na,10,60,0")
    == "1: two columns have the same name"
  expect inventory_refusal(head + ",2,60") == "3: the file has no name"
  expect inventory_refusal(head + "b,{each("1.5", "-1", "")},60").starts_with("3: frames must be")
  expect inventory_refusal(head + "b,1,440").starts_with("3: pitch must be")
  expect inventory_refusal(head + "\"b,1,60") == "3: a quote isn't closed"
}

// Takes the rows after one for piano/a.wav, where piano is a link to /drive/piano.
fn linked_refusal(rows: Str) -> Text {
  io.make_folders("/studio")
  io.make_folders("/drive/piano")
  file_details.make_symlink("/drive/piano", "/studio/piano")
  inventory_refusal("file,frames,pitch\npiano/a.wav,10,60\n{rows}")
}

test "two rows that only meet through a link count as one if they agree" {
  expect linked_refusal("/drive/piano/a.wav,10,C4") == "accepted"
}

test "two rows that only meet through a link are listed twice if they disagree" {
  expect linked_refusal("/drive/piano/a.wav,{each("11,60", "10,61", "10,")}")
    == "3: /drive/piano/a.wav is listed twice"
}

test "rows that would meet without the link are listed twice, even if they agree" {
  name = each("/studio/piano/a.wav", "../drive/piano/a.wav")
  expect linked_refusal("/drive/piano/a.wav,10,60\n{name},10,60") == "4: {name} is listed twice"
}

test "a repeated row is refused for that before its cells are read, unless a link lies between" {
  (name, reason) = each(
    ("piano/a.wav", "piano/a.wav is listed twice"),
    ("/drive/piano/a.wav", "frames must be a whole number from 0 up, and not \"x\""),
  )
  expect linked_refusal("{name},x,60") == "3: {reason}"
}

test "rows that a link keeps apart are two recordings" {
  expect linked_refusal("piano/../b.wav,10,60\nb.wav,20,61") == "accepted"
}
