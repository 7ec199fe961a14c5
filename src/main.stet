// refuel [--effort N] [--round N] FILE
import cli
import io
import system
import ./planner { plan_voyage }
import ./report { explain, grade_warnings, report, rounding_warnings }
import ./rounding { Step }
import ./voyage { Voyage }
import ./voyage_file { Mistake }

// This much work takes about a second.
const work_per_effort = 200_000_000

type Effort = Int where 1 <= it <= 100_000

// Chooses where a ship buys fuel, which tanks it fills and which it burns first.
data Options {
  file: cli.FileOrDash,  // the voyage, or - for standard input
  effort: Effort = 5,    // search for up to about N seconds
  round: Step = 1,       // round each delivery up to a multiple of N tons, where that's safe
}

Options is cli.Cli { file as "FILE", effort as "--effort N", round as "--round N" }

fn read_voyage(file: cli.FileOrDash) -> Voyage {
  bytes = io.reader_or_stdin(file.path()).read_all()
  text = bytes.utf8() else fail Mistake { line: none, message: "the file isn't UTF-8 text" }
  voyage_file.parse(text)
}

fn complain(exit_code: u8, message: Str) -> u8 {
  io.report(exit_code, "refuel: {system.unquoted_line(message)}")
}

fn main() -> u8 {
  options = cli.read<Options>("refuel") catch e { return cli.report(e) }
  voyage = read_voyage(options.file) catch failure {
    return match failure {
      io.Error(e) => complain(2, "{e}")
      Mistake(e) =>
        complain(2, if e.line is some(line) { "line {line}: {e.message}" } else { e.message })
    }
  }

  planned = plan_voyage(voyage, options.effort * work_per_effort) catch failure {
    exit_code = match failure {
      :impossible(obstacle) => complain(1, explain(voyage, obstacle))
      :gave_up => complain(3, "no plan was found, but there may be one: try a higher --effort")
    }

    for warning in grade_warnings(voyage) { _ = complain(exit_code, warning) }
    return exit_code
  }

  rounded = planned.rounded(options.round)
  Console.print(report(rounded).trim_end())
  for warning in rounding_warnings(rounded.logbook, options.round) { _ = complain(0, warning) }
  0
}
