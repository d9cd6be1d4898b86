// Checks which recordings are found in drawn studios of several folders.
import server/scenarios { run_command, write_file }
import ../main { blames, make_link, with_studio }
import ../studios { Studio }

test "a recording is found exactly if its own place is listed, however it's named" (seed: u32)
    with scenarios {
  studio = studios.draw(seed)
  expect_found(studio, studio.repeated_row)
}

test "a recording is found exactly if its own place is listed, whatever links lie between" (
  seed: u32,
) with scenarios {
  studio = studios.draw(seed, link_count: 5)
  expect_found(studio, studio.repeated_row.replace(",1000,", ",999,"))
}

fn expect_found(studio: Studio, refused_row: Str) {
  arguments = "-i {studio.path} {studio.maps.map(map => map.path).join(" ")}"
  inventory = "file,frames,pitch\n{studio.rows.join("")}"
  with_studio(() => {
    for link in studio.links { make_link(link.at.join("/"), link.target) }
    for map in studio.maps { write_file(map.file, map.text) }
    write_file(studio.file, inventory)
    run = run_command(arguments)
    expect run.stderr == ""
    expect blames(run) == studio.maps.flat_map(map => map.missing)

    write_file(studio.file, inventory + refused_row)
    refused = run_command(arguments)
    expect refused.exit_code == 2 and refused.stderr.ends_with(" is listed twice\n")
    expect refused.stderr.starts_with("mapcheck: {studio.path}:{studio.rows.size + 2}: ")
  })
}
