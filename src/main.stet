// The mapcheck command: reads the files, prints a report for each map and chooses the exit code.
import cli
import file_details
import io
import system
import ./faults
import ./input { Mistake }
import ./instruments
import ./pitches { Semitones }
import ./places { Place }
import ./recordings { Inventory }
import ./report
import ./rotations

// Checks sampled instruments for silent notes, doubling, broken loops and missing recordings.
// Exits with 0 if there are no faults, 1 if there are, and 2 if something couldn't be checked.
data Options {
  inventory: cli.File,                                   // a CSV of file, frames and pitch
  max_stretch: Semitones = pitches.default_max_stretch,  // semitones, unless the map says
  maps: Maps,                                            // the instruments, as SFZ files
}

type Maps = List<cli.File> where it.size > 0

Options is cli.Cli { inventory as "-i --inventory", maps as "MAP" }

// With several maps, the highest code wins.
const exit_clean: u8 = 0
const exit_faulty: u8 = 1
const exit_unchecked: u8 = 2

fn main() -> u8 {
  // Only the files on the command line are read. Of any other, it only asks where it leads.
  claim never uses files except [
    io.read_text,
    io.real_path,
    io.stat_no_follow,
    file_details.link_target,
  ]
  claim before io.read_text(path, _) {
    any cli.read<Options>(_, _, _, _, _) returned options {
      path == options.inventory.path() or any map in options.maps { path == map.path() }
    }
  }

  // Once the inventory is read, each map that's named is checked, and the highest code wins.
  claim recordings.parse returned _ or result == 2 or cli.report called
  claim not recordings.parse returned _ or any cli.read<Options>(_, _, _, _, _) returned options {
    (every map in options.maps {
      any check_map(file, _, _) returned _ { file == map }
    })
      and (every check_map(_, _, _) returned code { code <= result })
      and any check_map(_, _, _) returned code { code == result }
  }

  // They're checked against the inventory and the limit that were asked for.
  claim before check_map(_, inventory, max_stretch) {
    any cli.read<Options>(_, _, _, _, _) returned options {
      max_stretch == options.max_stretch and any io.read_text(path, _) returned text {
        path == options.inventory.path() and any recordings.parse(read, folder) returned parsed {
          read == text
            and identical(parsed, inventory)
            and any real_folder_of(file) returned found {
              file == options.inventory and found == folder
            }
        }
      }
    }
  }

  options = cli.read<Options>("mapcheck") catch e { return cli.report(e) }
  inventory = {
    text = io.read_text(options.inventory.path())
    recordings.parse(text, real_folder_of(options.inventory))
  } catch e {
    return match e {
      io.Error(error) => give_up("{error.unquoted()}")
      Mistake(mistake) => refuse(options.inventory, mistake)
    }
  }

  var exit_code = exit_clean
  for at, map in options.maps {
    invariant every done in options.maps[..at] {
      any check_map(file, _, _) returned _ { file == done }
    }

    invariant every check_map(_, _, _) returned code { code <= exit_code }
    invariant if at == 0 {
      exit_code == 0
    } else {
      any check_map(_, _, _) returned code { code == exit_code }
    }

    exit_code = max(exit_code, check_map(map, inventory, options.max_stretch))
  }

  exit_code
}

fn check_map(file: cli.File, inventory: Inventory, max_stretch: Semitones) -> u8 {
  // The code is 0 if no strike of the file's instrument has a fault, and 1 if one has.
  claim report.of returned _ or (result == 2 and Console.print never called)
  claim not report.of returned _
    or (any io.read_text(path, _) returned text {
      path == file.path() and any instruments.parse(read, folder, limit) returned instrument {
        read == text
          and (any real_folder_of(map) returned found { map == file and found == folder })
          and limit == max_stretch
          and result == if faults.is_clean(instrument, inventory) { 0 } else { 1 }
      }
    })

  // The whole report is printed, and nothing else.
  claim not report.of returned _ or any report.of(_, _, _) returned checked {
    any print_lines(lines) returned _ { lines == checked.lines }
  }

  claim print_lines.calls.size <= 1
  claim never uses Console except [print_lines]

  checked = {
    instrument = instruments.parse(io.read_text(file.path()), real_folder_of(file), max_stretch)
    report.of(file.text(), instrument, inventory)
  } catch e {
    return match e {
      io.Error(error) => give_up("{error.unquoted()}")
      Mistake(mistake) => refuse(file, mistake)
      rotations.CycleTooLong(_) => {
        limit = rotations.max_cycle.with_commas()
        give_up(
          "{file.text()}: the seq_length values on one note need over {limit} strikes to repeat"
        )
      }
    }
  }

  print_lines(checked.lines)
  if checked.fault_count == 0 { exit_clean } else { exit_faulty }
}

// Following links makes the answer the same by whatever path the file was named. The file has just
// been read, so if it's in no folder it's a pipe, and has only its given name, such as /dev/stdin.
fn real_folder_of(file: cli.File) -> Place {
  path = io.real_path(file.path()) catch io.Error { reason: :missing, .. } { file.text() }
  places.folder_of(path)
}

fn print_lines(lines: [Text]) {
  claim io.printed() == lines.flat_map(line => "{line}\n".bytes)

  for line in lines { Console.print(line) }
}

fn refuse(file: cli.File, mistake: Mistake) -> u8 {
  give_up("{file.text()}:{mistake.line}: {mistake.message}")
}

fn give_up(message: Str) -> u8 {
  io.report(exit_unchecked, "mapcheck: {system.unquoted_line(message)}")
}
