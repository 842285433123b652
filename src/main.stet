// buspoll TABLE --bus PORT --log FILE [--for DURATION] [--retry] [--verbose]
// buspoll TABLE --bus PORT --probe
// buspoll TABLE --dry-run
import cli
import io
import logging
import sockets
import system
import tasks
import ./bus_line { Line, LineFailure }
import ./dry_run
import ./last_words
import ./meter
import ./plan { Plan }
import ./planner
import ./poller
import ./probe
import ./retries { Retries }
import ./rig { Rig }
import ./sample_log
import ./serial_line { SerialLine }
import ./slot_table
import ./status { Unprinted }
import ./stop { Stop }

// Polls the instruments on a serial bus, as a slot table asks.
data Options {
  slot_table: cli.File,            // the bus's settings and its devices
  bus: cli.File?,                  // the serial port
  log: cli.File?,                  // the CSV file that samples are added to
  run_time: slot_table.Interval?,  // stop after this long, and not only at Ctrl-C
  retry: Bool,                     // ask a device once more if its poll times out
  verbose: Bool,                   // report every poll
  probe: Bool,                     // measure how long each device takes to answer
  dry_run: Bool,                   // print the planned slots, and don't touch the bus
}

Options is cli.Cli {
  slot_table as "TABLE"
  bus as "--bus PORT"
  log as "--log FILE"
  run_time as "--for DURATION"
  verbose as "-v --verbose"
}

// Each way that the program can end. `cli.report` has the same codes for the command line: 0 after
// --help, and 2 for a mistake.
table Ending | exit_code: u8 {
  normal     | 0
  refused    | 1  // The table has a mistake, or doesn't fit.
  not_begun  | 2
  broken     | 3  // The bus, the log or standard output failed.
  stalled    | 3  // Standard output's reader stopped in the middle of a record.
  not_all_ok | 4  // A probe found a device that isn't ok, or was cut short.
}

// A run makes at most one plan, from the table that it read.
claim before slot_table.parse(text) { io.read_text returned text }
claim before planner.make_plan(given, _) { slot_table.parse returned given }
claim before planner.make_plan(_, _) { planner.make_plan never called }

// That's the plan that's printed, or that's metered and polled or else probed, on a line at its
// speed.
claim before dry_run.print(printed, _) { planner.make_plan returned printed }
claim before rig.State.new(metered, _) { planner.make_plan returned metered }
claim before poller.run(polled) { rig.State.new(planned: polled) returned _ }
claim before poller.run(polled) { serial_line.open(baud: polled.bus.baud) returned _ }
claim before probe.run(probed, _) { planner.make_plan returned probed }
claim before probe.run(probed, _) { serial_line.open(baud: probed.bus.baud) returned _ }

// No two of its devices share a name or an address.
claim before rig.State.new(metered, _) { metered.has_distinct_devices() }

// Nothing else plans, meters, sends, retries, samples or flags.
claim never uses plan.check except [planner.make_plan]
claim never uses meter.Meter.new except [rig.State.new]
claim never uses Line.send except [poller.run, probe.run]
claim never uses Line.send except [bus_line.exchange]
claim never uses Rig.want_retry except [poller.run]
claim never uses Rig.record_sample except [poller.run]
claim never uses Rig.check_deadline except [poller.run]

// Besides the serial line, just one function uses Exec or Net, and only to write to standard error.
claim never uses Exec except [serial_line.open, SerialLine.release, last_words.try_to_print]
claim never uses Net except [Line, last_words.try_to_print]

// Events only leave the rig for the log.
claim never uses Rig.take_events except [sample_log.write_events]

type Failure { ending: Ending, message: Text } where ending is not :normal

fn Failure.print(self) {
  // Standard error may be the same stalled terminal, where an ordinary print would wait for ever.
  if @ending is :stalled {
    last_words.try_to_print("buspoll: {@message}")
  } else {
    Log.line("buspoll: {system.unquoted_line(@message)}")
  }
}

fn read_plan(file: cli.File) -> Plan {
  text = io.read_text(file.path()) catch e { fail Failure { ending: :not_begun, message: "{e}" } }
  given = slot_table.parse(text) catch mistake {
    place = if mistake.line is some(line) { "{file.text()}:{line}" } else { file.text() }
    fail Failure { ending: :refused, message: "{place}: {mistake.message}" }
  }

  planner.make_plan(given) catch overflow {
    names = overflow.names.join(", ")
    reason = match overflow.time {
      none => "it needs {overflow.bytes} bytes for {names}, and the budget is {overflow.budget}"
      some(time) if given.sets_answer_times =>
        "it needs {time.round_up(1ms)} for {names}, and a slot is {given.bus.slot}"
      some(_) => "it leaves less than {slot_table.default_answer} each for {names} to answer"
    }

    fail Failure { ending: :refused, message: "slot {overflow.slot} overflows: {reason}" }
  }
}

fn broken(message: Str) -> Failure { Failure { ending: :broken, message } }

fn incomplete_output(reason: io.Error) -> Failure { broken("the output is incomplete: {reason}") }

const half_printed = "the output is incomplete: a record was left half printed"

// Whether each record or line that it tried to print was printed, or its reader had gone or was too
// slow.
spec fn has_lost_no_output() -> Bool {
  every io.write_stdout(_) failed problem { problem.reason is :closed | :canceled }
}

fn print_plan(planned: Plan) {
  io.with_stdout(add => dry_run.print(planned, add)) catch e { fail incomplete_output(e) }
}

fn open_bus(bus: Path, planned: Plan) -> SerialLine {
  serial_line.open(bus, planned.bus.baud) catch e {
    fail Failure { ending: :not_begun, message: "can't use the bus {bus.display()}: {e.message}" }
  }
}

// Opens the port for `work`, and gives it back however that ends.
fn hold_bus<R: Owned>(bus: Path, planned: Plan, work: fn(SerialLine) -> R fails Failure) -> R {
  line = open_bus(bus, planned)
  outcome = work(line) catch failure {
    line.release()
    fail failure
  }

  line.release()
  outcome
}

// Refuses a log that's one of the run's inputs, or that samples don't belong in.
fn check_log(log: cli.File, inputs: [cli.File]) {
  for input in inputs {
    is_same = io.is_same_file(input.path(), log.path()) catch e {
      fail Failure { ending: :not_begun, message: "{e}" }
    }

    if is_same {
      fail Failure { ending: :not_begun, message: "the log can't be {input.text()}" }
    }
  }

  sample_log.check(log.path()) catch e {
    fail Failure {
      ending: :not_begun,
      message: match e {
        sample_log.Refusal(refusal) => "the log {log.text()} {refusal.reason}"
        io.Error(reason) => "can't write the log: {reason}"
      },
    }
  }
}

fn poll(
  planned: Plan,
  bus: Path,
  log: Path,
  run_time: Duration,
  retry: Bool,
  level: logging.Level,
) {
  // A failure that passed through this call after a signal would lose its exit code to the signal.
  claim sockets.until_signal never failed

  // A run that doesn't get the port leaves it and the log alone.
  claim if serial_line.open failed { io.append_lines never called and poller.run never called }
  claim before io.append_lines(_, _, _) { serial_line.open returned _ }

  // The port is given back however the run ends, and not before it's polled.
  claim before poller.run(_) { Exec.control_line(what: :exclusive(false)) never called }
  claim after serial_line.open returned _ { Exec.control_line(what: :exclusive(false)) called }

  claim if succeeds { has_lost_no_output() }

  // If the runtime has counted any output as lost, it turns an exit code of 0 into 101.
  claim if succeeds { last Stdout.flush returned :done }

  // The rig has retries just if they were asked for, and they're for this plan.
  claim before rig.State.new(_, _, made) {
    if made is some(fresh) { retry and Retries.new(planned) returned fresh } else { not retry }
  }

  retries: Retries? = if retry { Retries.new(planned) } else { none }
  hold_bus(bus, planned, line => {
    sample_log.prepare(log) catch e {
      fail Failure { ending: :not_begun, message: "can't write the log: {e.message}" }
    }

    with Line = line,
        Rig = rig.State.new(planned, Clock.monotonic(), retries),
        Unprinted = status.Backlog.new(),
        Log = status.JsonLines { min_level: level } {
      // A signal is the usual way to stop, so it ends the program with 0 once the log is written.
      stop.until_signal(watch => with Stop = copy watch { poll_and_record(planned, log, run_time) })
    }
  })

  if Stdout.flush() is not :done { fail Failure { ending: :stalled, message: half_printed } }
}

fn poll_and_record(planned: Plan, log: Path, run_time: Duration) {
  status.print_during(() => {
    sample_log.write_during(log, () => tasks.limit_waits(run_time, () => poller.run(planned)))
  }) catch e {
    fail match e {
      LineFailure(failure) => broken(failure.message)
      sample_log.WriteFailure(failure) => broken("samples were lost: {failure.message}")
      io.Error(reason) => incomplete_output(reason)
    }
  }
}

// Returns whether every device is ok.
fn probe_bus(planned: Plan, bus: Path) -> Bool {
  // It holds the port as a run does, and writes no file and no record.
  claim sockets.until_signal never failed
  claim before probe.run(_, _) {
    serial_line.open returned _ and Exec.control_line(what: :exclusive(false)) never called
  }

  claim after serial_line.open returned _ { Exec.control_line(what: :exclusive(false)) called }
  claim never uses files except [open_bus]
  claim never uses Log

  claim if succeeds and result { probe.run returned true }
  claim if succeeds { has_lost_no_output() }

  hold_bus(bus, planned, line => {
    stop.until_signal(watch => with Line = line, Stop = copy watch { probe_and_print(planned) })
  })
}

fn probe_and_print(planned: Plan) -> Bool {
  probe.run(planned, found => print_line(found.line())) catch e {
    match e {
      LineFailure(failure) => fail broken(failure.message)
      // A stop came while a line waited for its reader.
      io.Error { reason: :canceled, .. } => false
      io.Error(reason) => fail incomplete_output(reason)
    }
  }
}

// As in a run, a reader that has gone isn't a failure.
fn print_line(line: Str) {
  io.write_stdout("{line}\n") catch io.Error { reason: :closed, .. } {}
}

fn bus_to_probe(options: Options) -> Path {
  if options.log is not none { fail not_for_a_probe("--log") }
  if options.run_time is not none { fail not_for_a_probe("--for") }
  if options.retry { fail not_for_a_probe("--retry") }
  bus = options.bus else fail Failure { ending: :not_begun, message: "a probe needs --bus" }
  bus.path()
}

fn not_for_a_probe(option: Str) -> Failure {
  Failure { ending: :not_begun, message: "a probe can't have {option}" }
}

fn run(options: Options) -> Ending {
  // A dry run doesn't open the bus or the log, and nothing else can reach them.
  claim if options.dry_run { poll never called and probe_bus never called }
  claim never uses Exec except [poll, probe_bus]
  claim never uses files except [files.read, poll, probe_bus]

  // A probe doesn't poll, and only ends with 0 if every device is ok.
  claim if options.probe { poll never called }
  claim if options.probe and not options.dry_run and succeeds {
    result.exit_code == if probe_bus returned true { 0 } else { 4 }
  }

  // A run that's refused for its log changes no file and doesn't touch the bus.
  claim before poll(_, _, written, _, _, _) { sample_log.check(written) returned _ }
  claim if sample_log.check failed { poll never called and probe_bus never called }

  claim before poll(_, _, _, _, retry, _) { retry == options.retry }
  claim if succeeds { has_lost_no_output() }

  planned = read_plan(options.slot_table)
  if options.dry_run {
    print_plan(planned)
    return :normal
  }

  if options.probe {
    return if probe_bus(planned, bus_to_probe(options)) { :normal } else { :not_all_ok }
  }

  (some(bus), some(log)) = (options.bus, options.log)
    else fail Failure { ending: :not_begun, message: "give both --bus and --log, or --dry-run" }

  check_log(log, inputs: [options.slot_table, bus])
  level: logging.Level = if options.verbose { :debug } else { :info }
  poll(planned, bus.path(), log.path(), options.run_time else forever, options.retry, level)
  :normal
}

fn main() -> u8 {
  claim if result == 0 { has_lost_no_output() }

  options = cli.read<Options>("buspoll") catch e { return cli.report(e) }
  ending = run(options) catch failure {
    failure.print()
    failure.ending
  }

  ending.exit_code
}
