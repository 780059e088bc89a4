// The command: reads the files that it's given, and prints the report.
import cli
import io
import system
import ./design
import ./lines { Mistake }

// Pairs a television interface's designed focus map with recorded remote control sessions.
data Options {
  design: cli.File,  // where the highlight should move for each key
}

Options is cli.Cli { design as "DESIGN" }

fn run(options: Options) -> u8 {
  designed = design.parse(options.design.text(), io.read_text(options.design.path()))
  io.write_stdout("{designed.elements.size.with_noun("element")}\n")
  0
}

fn main() -> u8 {
  options = cli.read<Options>("navmatch") catch e { return cli.report(e) }
  run(options) catch e {
    message = match e {
      Mistake(mistake) => mistake.describe()
      io.Error(error) => "{error.unquoted()}"
    }

    io.report(2, "navmatch: {system.unquoted_line(message)}")
  }
}
