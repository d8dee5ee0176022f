// The command line, and all reading of files.
import cli
import cores
import io
import system
import time
import ./calendar { Week }
import ./outcome { Outcome }
import ./peaks_page
import ./plant { InvalidPlant, Plant }
import ./readings_page
import ./survey { Entry }
import ./watch_list

// Ranks mill drive components by the peaks in their vibration spectra.
type Command =
  | list(plant: cli.File, folder: cli.File, ListOptions)  // print a week's watch list
  | readings(plant: cli.File, folder: cli.File)           // say what became of each reading
  | peaks(plant: cli.File, reading: cli.File)             // match the peaks of one reading

data ListOptions {
  week: time.Date?,  // any day of the week to list (default: the latest reading's)
}

Command is cli.Cli
ListOptions is cli.Cli { week as "--week DATE" }

fn read_plant(file: cli.File) -> Plant { plant.parse(io.read(file.path())) }

fn read_outcome(path: Path, site: Plant, now: Moment) -> Outcome {
  contents = {
    // Reading a named pipe would wait forever.
    if io.stat(path) is some(found) and found.kind is not :file {
      return :unreadable("it isn't a regular file")
    }

    io.read(path)
  } catch e {
    return :unreadable("{e.reason}")
  }

  outcome.of_file(contents, site, now)
}

// Everything under the folder, apart from folders, is taken for a reading.
fn read_folder(folder: Path, site: Plant) -> List<Entry> {
  now = Clock.now()
  files = io.walk(folder, _ => true).filter(found => found.stat.kind is not :folder)
  var entries =
    cores.map(files, file => Entry { name: file.name, outcome: read_outcome(file.path, site, now) })
  survey.reject_repeats(edit entries)
  entries
}

fn run(command: Command) -> Text {
  match command {
    :list(plant_file, folder, options) => {
      site = read_plant(plant_file)
      entries = read_folder(folder.path(), site)
      week = options.week.map(date => Week.of(date))
        else watch_list.latest_week(entries)
        else Week.of(time.date(Clock.now()))
      watch_list.write(entries, site, week)
    }
    :readings(plant_file, folder) => {
      readings_page.write(read_folder(folder.path(), read_plant(plant_file)))
    }
    :peaks(plant_file, file) => {
      site = read_plant(plant_file)
      peaks_page.write(outcome.of_file(io.read(file.path()), site, Clock.now()), site)
    }
  }
}

fn main() -> u8 {
  command = cli.read<Command>("millwatch") catch e { return cli.report(e) }
  output = run(command) catch e {
    return match e {
      InvalidPlant(invalid) =>
        io.report(2, "millwatch: the plant file: {system.unquoted_line(invalid.message)}")
      io.Error(cause) => io.report(2, "millwatch: {cause}")
    }
  }

  io.write_stdout(output) catch e { return io.report(3, "millwatch: output was lost: {e}") }
  0
}
