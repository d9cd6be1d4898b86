// The mapcheck command: reads the files, prints a report for each map and chooses the exit code.
import cli
import io
import system
import ./input { Mistake }
import ./instruments
import ./pitches { Semitones }
import ./recordings { Inventory }
import ./report
import ./rotations

// Checks sampled instruments for silent notes, doubling, broken loops and missing recordings.
// Exits with 0 if there are no faults, 1 if there are, and 2 if something couldn't be checked.
data Options {
  inventory: cli.File,                                   // a CSV of file, frames and pitch
  max_stretch: Semitones = pitches.default_max_stretch,  // semitones, unless the map says
  maps: Maps,                                            // the instruments, as SFZ files
}

type Maps = List<cli.File> where it.size > 0

Options is cli.Cli { inventory as "-i --inventory", maps as "MAP" }

// With several maps, the highest code wins.
const exit_clean: u8 = 0
const exit_faulty: u8 = 1
const exit_unchecked: u8 = 2

fn main() -> u8 {
  options = cli.read<Options>("mapcheck") catch e { return cli.report(e) }
  inventory = recordings.parse(io.read_text(options.inventory.path())) catch e {
    return match e {
      io.Error(error) => give_up("{error.unquoted()}")
      Mistake(mistake) => refuse(options.inventory, mistake)
    }
  }

  var exit_code = exit_clean
  for map in options.maps {
    exit_code = max(exit_code, check_map(map, inventory, options.max_stretch))
  }

  exit_code
}

fn check_map(file: cli.File, inventory: Inventory, max_stretch: Semitones) -> u8 {
  checked = {
    instrument = instruments.parse(io.read_text(file.path()), max_stretch)
    report.of(file.text(), instrument, inventory)
  } catch e {
    return match e {
      io.Error(error) => give_up("{error.unquoted()}")
      Mistake(mistake) => refuse(file, mistake)
      rotations.CycleTooLong(_) => {
        limit = rotations.max_cycle.with_commas()
        give_up(
          "{file.text()}: the seq_length values on one note need over {limit} strikes to repeat"
        )
      }
    }
  }

  for line in checked.lines { Console.print(line) }
  if checked.fault_count == 0 { exit_clean } else { exit_faulty }
}

fn refuse(file: cli.File, mistake: Mistake) -> u8 {
  give_up("{file.text()}:{mistake.line}: {mistake.message}")
}

fn give_up(message: Str) -> u8 {
  io.report(exit_unchecked, "mapcheck: {system.unquoted_line(message)}")
}
