// The command line, and all of the program's input and output.

import cli
import io
import system
import tzdata
import zone { Zone }
import ./addresses { Address }
import ./export
import ./fleet
import ./input { FileReader, Input }
import ./plan { Line }
import ./report
import ./sheet { FileError }
import ./thresholds { DriftMetres, Speed, Thresholds }

// Cuts vehicle positions into trips and stops, and prints a logbook for each van.
// Each FILE is CSV with the columns van, time, lat, lon and ignition, or - for standard input.
data Options {
  files: List<cli.FileOrDash> where it.size > 0,
  addresses: cli.File?,       // known addresses, as CSV with name, lat, lon and perhaps radius
  plan: cli.File?,            // deliveries to check, as CSV with van, address, from and to
  csv: export.Table?,         // print one table as CSV, in place of the report
  count_gaps: Bool,           // count the straight line across a gap as distance
  zone: Text = "UTC",         // the time zone of the logbooks, and of times that have no offset
  min_stop: Period = 3m,      // with the engine on, a shorter halt is part of the trip
  max_silence: Period = 10m,  // a longer wait for a reading is a gap
  drift: DriftMetres = 50,    // how far from a standing van its readings fall
  max_speed: Speed = 180,     // anything faster is an impossible jump
  min_visits: Visits = 3,     // how many visits make a recurring place
}
  where plan is none or addresses is not none, "--plan needs --addresses",
    csv != :deliveries or plan is not none, "--csv deliveries needs --plan"

Options is cli.Cli {
  files as "FILE"
  csv as "--csv"
  zone as "--zone NAME"
  drift as "--drift METRES"
  max_speed as "--max-speed KM/H"
}

type Visits = Int where it >= 1
type Period = Duration where 30s <= it <= 24h, "must be from 30s to 24h"

fn Options.thresholds(self) -> Thresholds {
  Thresholds {
    drift_metres: @drift,
    max_speed: @max_speed,
    min_stop: @min_stop.seconds(),
    max_silence: @max_silence.seconds(),
    min_visits: @min_visits,
  }
}

type Unusable { message: LogLine }

// Runs `read_file`, and puts the file's name in front of whatever goes wrong.
fn reading<T>(file: LogLine, read_file: fn() -> T fails FileError | io.Error) -> T {
  read_file() catch e {
    fail match e {
      FileError(problem) => Unusable { message: "{file}: {system.unquoted_line(problem.message)}" }
      io.Error(cause) => Unusable { message: "{file}: {cause.reason}" }
    }
  }
}

fn read_tracks(files: [cli.FileOrDash], local: Zone) -> Input {
  var given = Input {}
  for at, file in files {
    var reader = FileReader.new(at, local)
    reading("{file}", () => {
      io.reader_or_stdin(file.path()).each_line(line => reader.add_line(line, edit given))
      reader.finish()
    })
  }

  given
}

fn read_lines(file: cli.File) -> List<List<u8>> {
  var lines = List<List<u8>>()
  io.reader(file.path()).each_line(line => lines.push(line))
  lines
}

fn read_addresses(file: cli.File) -> List<Address> {
  reading("{file}", () => addresses.parse(read_lines(file)))
}

fn read_plan(file: cli.File, known: [Address], local: Zone) -> List<Line> {
  reading("{file}", () => plan.parse(read_lines(file), known, local))
}

fn run(options: Options, local: Zone) -> Text {
  known = if options.addresses is some(file) { read_addresses(file) } else { [] }
  planned = if options.plan is some(file) { read_plan(file, known, local) } else { [] }
  given = read_tracks(options.files, local)
  analysed = fleet.analyse(given, known, options.thresholds(), local, planned, options.count_gaps)
  discarded = analysed.discards.size
  if options.csv is some(:logbook | :places | :deliveries) and discarded > 0 {
    io.print_error("trips: discarded {discarded}, which --csv discarded lists")
  }

  names = options.files.map(file => copy file.text())
  match options.csv {
    some(wanted) => export.write(wanted, analysed, names)
    none => report.write(analysed, names, has_plan: options.plan is not none)
  }
}

fn main() -> u8 {
  options = cli.read<Options>("trips") catch e { return cli.report(e) }
  local = tzdata.load(options.zone)
    else return cli.report(cli.invalid("trips", "--zone must be a name such as Europe/London"))

  output = run(options, local) catch e { return io.report(1, "trips: {e.message}") }
  io.with_stdout(add => add(output)) catch e { return io.report(3, "trips: output was lost: {e}") }
  0
}
