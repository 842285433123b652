import sim
import system { FakeDisk }
import ./bus_line { LineFailure }
import ./planner
import ./rig { Instant, State }
import ./slot_table

fn new_state() -> State {
  text = "slot 1s\nbudget 99\nbaud 9600\ndevice a address=0 period=1s reply=1 deadline=2s"
  State.new(planner.make_plan(slot_table.parse(text)), Clock.monotonic())
}

with Fs, Disk, FileInfo, FileControl = FakeDisk.new()

// Records samples 0, 1, 2 and so on, a tenth of a second apart. Like a poll that's under way, it
// records one more when it's canceled.
fn record_samples(count: Int) -> Int {
  for number in 0..count {
    is_last = tasks.sleep(100ms) is not :woke
    _ = Rig.record_sample(0, [u8(number)], Rig.now(), Rig.now())
    if is_last { return number + 1 }
  }

  count
}

// The data of the whole rows. Only the last row may have been cut short.
fn logged_data() -> List<Text> {
  text = io.read_text("log")
  var rows = text.lines()[1..].map(line => copy line)
  if rows.last() is some(last) and not text.ends_with("\n") and not last.ends_with(",sample") {
    _ = rows.pop()
  }

  expect rows.all(row => row.ends_with(",sample"))
  rows.map(row => copy (row.split(',').get(2) else panic("a row has four cells")))
}

fn numbers(count: Int) -> List<Text> { List.filled_by(count, number => number.hex(2)) }

fn at(elapsed: Duration) -> Instant {
  Instant { elapsed, time: Moment.from_ms(1_800_000_000_000) + elapsed }
}

test "each event is a row" {
  events = [
    Event { at: at(120ms), device: "oven", what: :sample([0, 0xab]) },
    Event { at: at(7ms), device: "a,b", what: :stale },
    Event { at: at(61s), device: "oven", what: :recovered },
  ]
  expect format(events) == """
    2027-01-15T08:00:00.120Z,oven,00ab,sample
    2027-01-15T08:00:00.007Z,"a,b",,stale
    2027-01-15T08:01:01.000Z,oven,,recovered

    """
}

test "a second run adds to the log, under one header" with Rig = new_state() {
  prepare("log")
  expect io.read_text("log") == header
  for _ in 0..2 {
    write_during("log", () => { _ = record_samples(4) })
  }

  expect logged_data() == numbers(4) + numbers(4)
}

test "samples are written while the polling goes on" with Rig = new_state() {
  write_during("log", () => {
    _ = record_samples(1)
    _ = tasks.sleep(400ms)
    expect logged_data() == numbers(1)
  })
}

test "a stop at any time loses no sample" with Rig = new_state() {
  var count = 0
  stop_at = 1ms * each(50, 249, 250, 251, 252, 255, 500)
  simulate(only: [], () => tasks.limit_waits(stop_at, () => {
    write_during("log", () => { count = record_samples(99) })
  }))

  expect logged_data() == numbers(count)
}

test "a stop writes the samples at once, though the work takes longer to end"
    with Rig = new_state() {
  tasks.limit_waits(150ms, () => write_during("log", () => {
    count = record_samples(1)
    _ = tasks.sleep(forever)
    as_cleanup(() => {
      _ = tasks.sleep(50ms)
      expect logged_data() == numbers(count)
    })
  }))
}

test "a failure of the bus loses no sample" with Rig = new_state() {
  expect write_during("log", () => {
    _ = record_samples(4)
    fail LineFailure.closed
  }) fails LineFailure.closed

  expect logged_data() == numbers(4)
}

test "whatever the disk does, every sample is written or the run fails" with Rig = new_state() {
  prepare("log")
  var count = 0
  has_failed = simulate(() => {
    write_during("log", () => { count = record_samples(6) }) catch _ { return true }
    false
  })

  logged = logged_data()
  expect logged == numbers(if has_failed { logged.size } else { 6 }) and logged.size <= count
}

test "a row that was cut short isn't a sample" with Rig = new_state() {
  prepare("log")
  faults = "cut_short(file_write, 2), errors(Disk.resize, 1, failed(full))"
  expect simulate(replay: faults, () => write_during("log", () => {
    _ = record_samples(6)
  })) fails WriteFailure { message: `"log": the disk is full` }

  expect not io.read_text("log").ends_with("\n") and logged_data() == numbers(3)
}
