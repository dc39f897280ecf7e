// The days-owed command, which reads a crew file and prints one report. No other module uses a
// port.
import cli
import io
import system
import ./crew { Crew }
import ./crew_file
import ./report

// Counts the shore leave that offshore workers earn and lose. FILE is JSON, or - for standard
// input.
data Options { command: Command }

type Command =
  | calendar(file: cli.FileOrDash)  // classify each person's dates
  | owed(file: cli.FileOrDash)      // report the days that are owed or payable
  | plan(file: cli.FileOrDash)      // propose handovers that return each pair to its cycle

Options is cli.Cli { command as "COMMAND" }

fn read_crew(file: cli.FileOrDash) -> Crew {
  input = io.reader_or_stdin(file.path())
  crew_file.read(input.read_all())
}

fn run(command: Command) -> Text {
  match command {
    :calendar(file) => report.calendar(read_crew(file))
    :owed(file) => report.owed(read_crew(file))
    :plan(file) => report.plans(read_crew(file))
  }
}

fn report_error(exit_code: u8, message: Str) -> u8 {
  io.report(exit_code, "days-owed: {system.unquoted_line(message)}")
}

fn main() -> u8 {
  options = cli.read<Options>("days-owed") catch e { return cli.report(e) }
  output = run(options.command) catch failure {
    return match failure {
      crew_file.Invalid(invalid) => report_error(1, invalid.message)
      report.Refused(refused) => report_error(1, refused.message)
      io.Error(e) => report_error(2, "{e}")
    }
  }

  io.with_stdout(add => add(output)) catch e {
    return report_error(3, "the output is incomplete: {e}")
  }

  0
}
