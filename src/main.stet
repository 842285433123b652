// buspoll TABLE --dry-run
import cli
import io
import system
import ./dry_run
import ./plan { Plan }
import ./planner
import ./slot_table

// Polls the instruments on a serial bus, as a slot table asks.
data Options {
  slot_table: cli.File,  // the bus's settings and its devices
  dry_run: Bool,         // print the planned slots, and don't touch the bus
} where dry_run, "--dry-run is required"

Options is cli.Cli { slot_table as "TABLE" }

table Cause | exit_code: u8 {
  refused   | 1
  not_begun | 2
  broken    | 3
}

type Failure { cause: Cause, message: Text }

fn read_plan(file: cli.File) -> Plan {
  text = io.read_text(file.path()) catch e { fail Failure { cause: :not_begun, message: "{e}" } }
  given = slot_table.parse(text) catch mistake {
    place = if mistake.line is some(line) { "{file.text()}:{line}" } else { file.text() }
    fail Failure { cause: :refused, message: "{place}: {mistake.message}" }
  }

  planner.make_plan(given) catch overflow {
    message = "slot {overflow.slot} overflows: it needs {overflow.bytes} bytes for "
      + "{overflow.names.join(", ")}, and the budget is {overflow.budget}"
    fail Failure { cause: :refused, message }
  }
}

fn run(options: Options) {
  planned = read_plan(options.slot_table)
  io.with_stdout(add => dry_run.print(planned, add)) catch e {
    fail Failure { cause: :broken, message: "the output is incomplete: {e}" }
  }
}

fn main() -> u8 {
  options = cli.read<Options>("buspoll") catch e { return cli.report(e) }
  run(options) catch failure {
    return io.report(failure.cause.exit_code, "buspoll: {system.unquoted_line(failure.message)}")
  }

  0
}
