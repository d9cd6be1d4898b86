// Draws a studio whose files are spread over several folders. It chooses where each file is before
// it spells a name for it, so what the checker should find is known without following any name.
import random { Rng }

// The names on the way to a folder or a file. The first is the root's, which is empty or a drive.
type Route = List<Text>

// A map's `path` is for the command line, and its `file` is absolute.
pub data StudioMap { file: Text, path: Text, text: Text, missing: List<Text> }

// A symbolic link, which holds `target` and so leads to the folder `leads_to`.
pub data Link { at: Route, target: Text, leads_to: Route }

pub data Studio {
  links: List<Link>,
  file: Text,
  path: Text,
  rows: List<Text>,
  repeated_row: Text,
  maps: List<StudioMap>,
}

const working_folder: Route = ["", "here"]  // The simulated machine's.

const folders: List<Route> = [
  ["", "here"],
  ["", "here", "piano"],
  ["", "here", "piano", "piano"],
  ["", "here", "piano2"],
  ["", "here", "harp"],
  ["", "here", "Harp"],
  ["", "piano"],
]

// These hold only recordings, so they aren't on the disk.
const other_folders: List<Route> = [
  [""],
  ["", "here", "harp", "close"],
  ["D:"],
  ["D:", "piano"],
  ["E:"],
]

pub fn draw(seed: u32, link_count: Size = 0) -> Studio {
  var rng = random.new(seed)
  links = draw_links(edit rng, link_count)
  recordings = (folders + other_folders).map(folder => folder + ["C4.wav"])
  repeated = recordings[rng.below(recordings.size)]
  listed = recordings.filter(recording => recording == repeated or rng.chance(0.5))
  folder = folders[rng.below(folders.size)]
  file = folder + ["list.csv"]
  Studio {
    links,
    file: file.join("/"),
    path: spell_path(edit rng, file),
    rows: listed.map(recording => "{spell_name(edit rng, links, folder, recording)},1000,\n"),
    repeated_row: "{spell_name(edit rng, links, folder, repeated)},1000,\n",
    maps: ["1.sfz", "2.sfz"].map(name => draw_map(edit rng, links, name, recordings, listed)),
  }
}

// A link may lead through earlier ones, and to a folder that isn't on the disk.
fn draw_links(edit rng: Rng, count: Size) -> List<Link> {
  destinations = (folders + other_folders).filter(folder => folder[0] == "")
  var links = List<Link>()
  for number in 0..count {
    folder = folders[rng.below(folders.size)]
    leads_to = destinations[rng.below(destinations.size)]
    way = draw_linked_way(edit rng, links, folder, leads_to + [""]).join("/")
    links.push(Link {
      at: folder + ["link{number}"],
      target: if way == "" { "." } else { way },
      leads_to,
    })
  }

  links
}

// The map has a line for each recording, whose name is cut in two at random.
fn draw_map(
  edit rng: Rng,
  links: [Link],
  file_name: Text,
  recordings: [Route],
  listed: [Route],
) -> StudioMap {
  folder = folders[rng.below(folders.size)]
  var text = "", missing = List<Text>()
  for at, recording in recordings {
    name = spell_name(edit rng, links, folder, recording)
    cut = rng.below(name.size)
    text.add(
      "<control> default_path={name[..cut]} <region> sample={name[cut..]} check_layer={at}\n"
    )
    if not listed.has(recording) { missing.push("line {at + 1}: {name} isn't in the inventory") }
  }

  file = folder + [file_name]
  StudioMap { file: file.join("/"), path: spell_path(edit rng, file), text, missing }
}

// Returns the absolute way to a file, or one that climbs to some folder that's above them both.
fn draw_way(edit rng: Rng, folder: Route, file: Route, is_relative: Bool = false) -> List<Text> {
  var shared = if is_relative { 1 } else { 0 }
  while shared < folder.size and folder[shared] == file[shared] and rng.chance(0.8) { shared += 1 }
  if shared == 0 { return file }
  folder[shared..].map(_ => Text("..")) + file[shared..]
}

// Often goes to a link first, and then on from where that leads.
fn draw_linked_way(edit rng: Rng, links: [Link], folder: Route, file: Route) -> List<Text> {
  if links.is_empty() or file[0] != "" or rng.chance(0.3) {
    return draw_way(edit rng, folder, file)
  }

  last = rng.below(links.size)
  to_link = draw_linked_way(edit rng, links[..last], folder, links[last].at)
  to_link + draw_way(edit rng, links[last].leads_to, file, is_relative: true)
}

fn spell_path(edit rng: Rng, file: Route) -> Text {
  draw_way(edit rng, working_folder, file).join("/")
}

fn spell_name(edit rng: Rng, links: [Link], folder: Route, file: Route) -> Text {
  separators = ["/", "/", `\`, "/./", "/gone/../", `\a\b\..\..\`]
  draw_linked_way(edit rng, links, folder, file).join(separators[rng.below(separators.size)])
}
