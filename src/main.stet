// The command: reads the files that it's given, and prints the report.
import cli
import io
import json
import system
import ./design
import ./lines { Mistake }
import ./matching
import ./recordings { Recordings }
import ./report { Report }
import ./report_text

// Pairs a television interface's designed focus map with recorded remote control sessions.
data Options {
  design: cli.File,   // where the highlight should move for each key
  recordings: Files,  // where it did move
  json: Bool,         // print the report as JSON
}

type Files = List<cli.File> where it.size > 0

Options is cli.Cli { design as "DESIGN", recordings as "RECORDING" }

// The report is all that's printed, and the exit code says whether it has faults or a doubt.
fn run(options: Options) -> u8 {
  claim if succeeds {
    any report.make(_, _) returned found {
      io.printed() == render(found, options.json).bytes
        and (result == 1) == (found.wrong_moves.size + found.extra_stops.size > 0)
        and (result == 0) == (result != 1 and found.doubt is none)
        and result is 0 | 1 | 3
    }
  }

  designed = design.parse(options.design.text(), io.read_text(options.design.path()))
  var recordings = Recordings()
  for file in options.recordings {
    recordings.add_file(designed, file.text(), io.read_text(file.path()))
  }

  found = report.make(designed, matching.find(designed, recordings))
  io.write_stdout(render(found, options.json))
  if found.has_faults() { 1 } else if found.doubt is not none { 3 } else { 0 }
}

fn render(found: Report, as_json: Bool) -> Text {
  if as_json { "{json.encode(found)}\n" } else { report_text.write(found) }
}

// Whoever reads the JSON gets the very report that was made.
pub proof fn json_reads_back(found: Report) {
  claim json.try_decode<Report>(json.encode(found)) == found
}

fn main() -> u8 {
  options = cli.read<Options>("navmatch") catch e { return cli.report(e) }
  run(options) catch e {
    message = match e {
      Mistake(mistake) => mistake.describe()
      io.Error(error) => "{error.unquoted()}"
    }

    io.report(2, "navmatch: {system.unquoted_line(message)}")
  }
}
