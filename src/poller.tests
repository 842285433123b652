// Stops, stalls and retries have their tests in stop.tests, stalls.tests and retries.tests.
import random
import system { FakeLog }
import ./bench { Silence }
import ./dry_run
import ./planner
import ./sample_rigs { Instruments, describe, full_bus, tightest_trial }
import ./slot_table
import ./stop { Stop, Watch }
import ./time_model { given_time, time_to_answer }
import ./trial { Trial }

with Log = FakeLog.new(), Stop = Watch {}

const every_10ms = """
  slot 10ms
  budget 11
  baud 115200
  device a address=0 period=10ms reply=1 deadline=20ms
  """

type IdleMillis = Int where 0 <= it <= 90

test "a device that goes silent is flagged, and cleared when it answers again" {
  silences = [Silence { address: 1, from: 300ms, until: 800ms }]
  outcome = Trial { given: slot_table.parse(full_bus), silences }.poll_on_time(999ms)
  expect outcome.story("a") == "...S.R."
  expect outcome.story("b") == ".........."
  expect outcome.story("c") == "....." and outcome.story("d") == "....."
  expect Log.lines.has(`debug: poll device="b" slot=0 slot_bytes=50`)
  expect Log.lines.filter(line => not line.starts_with("debug")) == [
    `warn: timeout device="a" slot=3 slot_bytes=70`,
    `error: stale device="a" deadline=200ms`,
    `info: recovered device="a"`,
  ]
}

test "a small instrument beside a large one gets all of its samples" {
  text = """
    slot 100ms
    budget 1000
    baud 115200
    device temp  address=1 period=100ms reply=2   deadline=300ms
    device scope address=2 period=100ms reply=500 deadline=300ms
    """
  outcome = Trial { given: slot_table.parse(text), turnaround: 3ms }.poll_on_time(2999ms)
  expect outcome.story("temp") == ".".repeat(30) and outcome.story("scope") == ".".repeat(30)
}

test "a long wait for a silent device takes no time from the next one" {
  text = """
    slot 2s
    budget 1919
    baud 9600
    device scope address=1 period=2s reply=1890 deadline=4s
    device temp  address=2 period=2s reply=2    deadline=4s
    """
  silences = [Silence { address: 1 }]
  outcome = Trial { given: slot_table.parse(text), silences, turnaround: 4ms }.poll_on_time(2s)
  expect outcome.story("temp") == "."
}

test "on any bus, samples stay fresh and silent devices are flagged in time" (
  instruments: Instruments,
) {
  outcome = tightest_trial(instruments).poll_on_time(2s)
  expect Log.lines.filter(line => not line.starts_with("debug") and not line.starts_with("warn"))
    == outcome.announcements()
}

test "a device that takes all of its time to answer is heard, beside any others" (
  instruments: Instruments,
  idle: IdleMillis,
) {
  // If they were all in one slot, this line would leave them 1 ms each and `idle` to share.
  budget = instruments.sum(one => one.reply_size + 10)
  baud = (budget * 10 * 1000).ceil_div(100 - instruments.size - idle)
  (text, silences) = describe(instruments)
  given = slot_table.parse("slot 100ms\nbudget {budget}\nbaud {baud}\n{text}")
  planned = planner.make_plan(given)
  turnaround = time_to_answer(planned)

  var printed = List<u8>()
  dry_run.print(planned, piece => printed.extend(piece))
  expect printed.ends_with("Each device has {turnaround.ms()}ms to answer.\n")

  Trial { given, silences, turnaround }.poll_on_time(1200ms).expect_true_samples()
}

test "a device that takes all of its given time is heard, beside slower and quicker ones" (
  instruments: Instruments,
  seed: u8,
) {
  // The answer times take up to 90 ms, and in one slot the bytes would leave just those.
  var rng = random.new(u64(seed)), left = 90 - instruments.size, text = ""
  (lines, silences) = describe(instruments)
  for line in lines.lines() {
    extra = rng.below(left + 1)
    left -= extra
    text.add("{line} answer={1 + extra}ms\n")
  }

  budget = instruments.sum(one => one.reply_size + 10)
  baud = (budget * 10 * 1000).ceil_div(10 + left)
  given = slot_table.parse("slot 100ms\nbudget {budget}\nbaud {baud}\n{text}")
  planned = planner.make_plan(given)
  own_turnarounds = planned.entries.map(entry => given_time(planned, entry))
  expect planned.given_times() == own_turnarounds

  Trial { given, silences, own_turnarounds }.poll_on_time(1200ms).expect_true_samples()
}

test "in any order of tasks, a slot with no time to spare gives each device its answer time" {
  given = slot_table.parse(
    full_bus.replace("reply=40", "reply=40 answer=40ms").replace("reply=20", "reply=20 answer=9ms")
  )
  silences = [Silence { address: each(1, 3), from: 500ms }]
  trial = Trial { given, silences, own_turnarounds: [1ms, 9ms, 40ms, 40ms] }
  simulate(only: [], () => trial.poll_on_time(1s)).expect_true_samples()
}

test "the owner's rig has room for its slow thermocouples, and none goes stale" {
  given = slot_table.parse(bench.thermocouple_rig())
  own_turnarounds = given.devices.map(device => device.answer)
  outcome = Trial { given, own_turnarounds }.poll_on_time(3500ms)
  expect outcome.events.all(event => event.what is :sample(_))
}

test "in any order of tasks, dead devices take no time from the one that answers" {
  given = slot_table.parse(full_bus)
  alive = each(1, 3)
  silences = given.devices.filter_map(device => {
    if device.address == alive { none } else { Silence { address: device.address } }
  })

  outcome = simulate(only: [], () => Trial { given, silences, turnaround: 8ms }.poll_on_time(1s))
  expect outcome.story("b") == "S" and outcome.story("d") == "S"
}

test "a device is flagged after its deadline, and within a slot of it" {
  given = slot_table.parse(full_bus)
  began = Clock.now()
  outcome = Trial { given, silences: [Silence { address: 2, from: 300ms }] }.poll_on_time(1s)
  last = outcome.answers.last_where(answer => answer.address == 2) else panic("b answers at first")
  flag = outcome.events.first_where(event => event.what is :stale) else panic("b is flagged")
  expect 250ms < flag.at.time - began - last.asked_at <= 350ms
}

test "polling goes on after the sequence number wraps" {
  outcome = Trial { given: slot_table.parse(every_10ms) }.poll_on_time(2999ms)
  expect outcome.story("a") == ".".repeat(300)
}

test "a reply that comes after its turn isn't taken for the next poll's" {
  outcome = Trial { given: slot_table.parse(every_10ms), turnaround: 12ms }.poll(100ms)
  expect outcome.events.map(event => event.what) == [:stale]
}

test "a reply that was left over from an earlier run isn't a sample" {
  left_over = frame.reply(address: 0, sequence: 0, reading: [0xee])
  outcome = Trial { given: slot_table.parse(every_10ms), left_over }.poll(15ms)
  expect outcome.events.map(event => event.what) == [:sample([0]), :sample([1])]
}

test "whatever is lost or late, no slot is over its budget and no reply is talked over" {
  silences = [Silence { address: 2, from: 100ms }]
  trial = Trial { given: slot_table.parse(full_bus), silences, may_wake_late: true }
  simulate(() => trial.poll(600ms, checking: :wire)).expect_true_samples(arrived_by: 600ms)
}

test "a line that fails stops the polling" {
  trial = Trial { given: slot_table.parse(full_bus) }
  Line.send.answer_next(:stuck)
  expect trial.poll(forever) fails LineFailure.stuck

  Line.send.answer_next(:closed)
  expect trial.poll(forever) fails LineFailure.closed

  // It's read once before the request, and then for the reply.
  if each(false, true) { Line.read.answer_next(:ok([])) }
  Line.read.answer_next(:closed)
  expect trial.poll(forever) fails LineFailure.closed
}
