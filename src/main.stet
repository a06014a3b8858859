// pulleys [--exact] FILE
import cli
import io
import system
import ./analysis { Analysis }
import ./handout
import ./rig_file

// Solves a pulley rig, and prints a classroom handout with its ideal and real advantage, its
// tensions and anchor loads, and its travel before a reset. It never certifies a rig as safe.
data Options {
  file: cli.FileOrDash,  // the rig's description, or - for standard input
  exact: Bool,           // show exact fractions in place of rounded decimals
}

Options is cli.Cli { file as "FILE" }

table Outcome | exit_code: u8 {
  refused     | 1
  bad_input   | 2
  output_lost | 3
}

data Failure { outcome: Outcome, message: Text }

// Nothing reaches standard output, apart from the help, but the handout of a rig that was accepted.
claim never uses Stdout except [run, cli.read, cli.report]

fn run(options: Options) {
  claim never uses Stdout except [io.with_stdout]
  claim before io.with_stdout(_) { handout.write returned _ }
  claim if succeeds {
    any rig_file.parse(_) returned parsed {
      any handout.write(written, _) returned whole {
        written.rig == parsed and io.printed() == whole
      }
    }
  }

  bytes = io.reader_or_stdin(options.file.path()).read_all() catch e {
    fail Failure { outcome: :bad_input, message: "{e}" }
  }

  text = bytes.utf8()
    else fail Failure { outcome: :bad_input, message: "save the rig as UTF-8 text" }
  rig = rig_file.parse(text) catch mistake {
    place = if mistake.line is some(line) { "line {line}: " } else { "" }
    fail Failure { outcome: :bad_input, message: "{place}{mistake.message}" }
  }

  accepted = Analysis(rig) catch reason {
    fail Failure { outcome: :refused, message: "the rig is refused: {reason.explain(rig)}" }
  }

  page = handout.write(accepted, if options.exact { :fractions } else { :decimals })
  io.with_stdout(add => add(page)) catch e {
    fail Failure { outcome: :output_lost, message: "the handout is incomplete: {e.text()}" }
  }
}

fn main() -> u8 {
  options = cli.read<Options>("pulleys") catch e { return cli.report(e) }
  run(options) catch failure {
    return io.report(failure.outcome.exit_code, "pulleys: {system.unquoted_line(failure.message)}")
  }

  0
}
