import random
import sim
import sockets { FakeSignals, Signals }
import system { FakeLog }
import ./bench { Answer, Bench, FakeLine, FineTime, LinuxTimer, Request, Silence, Wire, slowdown }
import ./dry_run
import ./outcome { Outcome }
import ./planner
import ./slot_table { Table }
import ./stop { Stop, Watch }
import ./trial { Trial }

// Every slot is full, and a byte takes 0.5 ms.
const full_bus = """
  slot 100ms
  budget 100
  baud 20000
  device a address=1 period=100ms reply=10 deadline=200ms
  device b address=2 period=100ms reply=20 deadline=250ms
  device c address=3 period=200ms reply=40 deadline=300ms
  device d address=4 period=1s    reply=40 deadline=300ms
  """

with Log = FakeLog.new(), Stop = Watch {}

test "a device that goes silent is flagged, and cleared when it answers again" {
  silences = [Silence { address: 1, from: 300ms, until: 800ms }]
  outcome = Trial { given: slot_table.parse(full_bus), silences }.poll_on_time(999ms)
  expect outcome.story("a") == "...S.R."
  expect outcome.story("b") == ".........."
  expect outcome.story("c") == "....." and outcome.story("d") == "....."
  expect Log.lines.has(`debug: poll device="b" slot=0 slot_bytes=50`)
  expect Log.lines.filter(line => not line.starts_with("debug")) == [
    `warn: timeout device="a" slot=3 slot_bytes=70`,
    `error: stale device="a" deadline=200ms`,
    `info: recovered device="a"`,
  ]
}

test "a small instrument beside a large one gets all of its samples" {
  text = """
    slot 100ms
    budget 1000
    baud 115200
    device temp  address=1 period=100ms reply=2   deadline=300ms
    device scope address=2 period=100ms reply=500 deadline=300ms
    """
  outcome = Trial { given: slot_table.parse(text), turnaround: 3ms }.poll_on_time(2999ms)
  expect outcome.story("temp") == ".".repeat(30) and outcome.story("scope") == ".".repeat(30)
}

test "a long wait for a silent device takes no time from the next one" {
  text = """
    slot 2s
    budget 1919
    baud 9600
    device scope address=1 period=2s reply=1890 deadline=4s
    device temp  address=2 period=2s reply=2    deadline=4s
    """
  silences = [Silence { address: 1 }]
  outcome = Trial { given: slot_table.parse(text), silences, turnaround: 4ms }.poll_on_time(2s)
  expect outcome.story("temp") == "."
}

type Slots = Int where 1 <= it <= 4
type Millis = Int where 0 <= it <= 1500
type ReplySize = Int where 1 <= it <= 500
type Habit = answers | pauses(from: Millis, length: Millis) | is_dead
data Instrument { period: Slots, spare: Slots, reply_size: ReplySize, habit: Habit }
type Instruments = List<Instrument> where 1 <= it.size <= 6

// Returns the instruments' lines of a table with 100 ms slots, and when they're silent.
fn describe(instruments: [Instrument]) -> (Text, List<Silence>) {
  var text = "", silences = List<Silence>()
  for i, one in instruments {
    text.add("device d{i} address={i} reply={one.reply_size} ")
    text.add("period={one.period * 100}ms deadline={100 + one.spare * 100}ms\n")
    match one.habit {
      :answers => {}
      :pauses(from, length) =>
        silences.push(Silence { address: u8(i), from: 1ms * from, until: 1ms * (from + length) })
      :is_dead => silences.push(Silence { address: u8(i) })
    }
  }

  (text, silences)
}

test "on any bus, samples stay fresh and silent devices are flagged in time" (
  instruments: Instruments,
) {
  outcome = tightest_trial(instruments).poll_on_time(2s)
  expect Log.lines.filter(line => not line.starts_with("debug") and not line.starts_with("warn"))
    == outcome.announcements()
}

// The instruments answer in 1 ms, on the tightest bus that has room for them.
fn tightest_trial(instruments: [Instrument]) -> Trial {
  (text, silences) = describe(instruments)
  Trial { given: tightest_table(text), silences, turnaround: 1ms }
}

// Gives the devices the least budget that's accepted, and a line on which that takes half a slot.
fn tightest_table(devices: Str) -> Table {
  budgets = List.filled_by(6 * 510, i => 11 + i)
  least = budgets.partition_point(budget => {
    _ = planner.make_plan(half_idle_table(devices, budget), effort: 0) catch _ { return true }
    false
  })

  half_idle_table(devices, budgets[least])
}

fn half_idle_table(devices: Str, budget: Int) -> Table {
  slot_table.parse("slot 100ms\nbudget {budget}\nbaud {budget * 200}\n{devices}")
}

// The least of any slot's length, less the time of its bytes, for each of its polls.
fn time_to_answer(planned: Plan) -> Duration {
  var least = forever
  for slot in 0..planned.cycle {
    due = planned.entries.filter(entry => slot % entry.gap == entry.first)
    if due.is_empty() { continue }
    bits = 10 * due.sum(entry => entry.device.reply_size + 10)
    least =
      min(least, (planned.bus.slot * planned.bus.baud - 1s * bits) / planned.bus.baud / due.size)
  }

  least
}

type IdleMillis = Int where 0 <= it <= 90

test "a device that takes all of its time to answer is heard, beside any others" (
  instruments: Instruments,
  idle: IdleMillis,
) {
  // If they were all in one slot, this line would leave them 1 ms each and `idle` to share.
  budget = instruments.sum(one => one.reply_size + 10)
  baud = (budget * 10 * 1000).ceil_div(100 - instruments.size - idle)
  (text, silences) = describe(instruments)
  given = slot_table.parse("slot 100ms\nbudget {budget}\nbaud {baud}\n{text}")
  planned = planner.make_plan(given)
  turnaround = time_to_answer(planned)

  var printed = List<u8>()
  dry_run.print(planned, piece => printed.extend(piece))
  expect printed.ends_with("Each device has {turnaround.ms()}ms to answer.\n")

  Trial { given, silences, turnaround }.poll_on_time(1200ms).expect_true_samples()
}

// As README.md defines it: the answer time and an equal share of the spare, in the tightest slot.
fn given_time(planned: Plan, own: Entry) -> Duration {
  var least = forever
  for slot in own.first..planned.cycle by own.gap {
    due = planned.entries.filter(entry => slot % entry.gap == entry.first)
    bits = 10 * due.sum(entry => entry.device.reply_size + 10)
    answers = 1ms * due.sum(entry => entry.device.answer.ms())
    spare = ((planned.bus.slot - answers) * planned.bus.baud - 1s * bits) / planned.bus.baud
    least = min(least, own.device.answer + spare / due.size)
  }

  least
}

test "a device that takes all of its given time is heard, beside slower and quicker ones" (
  instruments: Instruments,
  seed: u8,
) {
  // The answer times take up to 90 ms, and in one slot the bytes would leave just those.
  var rng = random.new(u64(seed)), left = 90 - instruments.size, text = ""
  (lines, silences) = describe(instruments)
  for line in lines.lines() {
    extra = rng.below(left + 1)
    left -= extra
    text.add("{line} answer={1 + extra}ms\n")
  }

  budget = instruments.sum(one => one.reply_size + 10)
  baud = (budget * 10 * 1000).ceil_div(10 + left)
  given = slot_table.parse("slot 100ms\nbudget {budget}\nbaud {baud}\n{text}")
  planned = planner.make_plan(given)
  own_turnarounds = planned.entries.map(entry => given_time(planned, entry))
  expect planned.given_times() == own_turnarounds

  Trial { given, silences, own_turnarounds }.poll_on_time(1200ms).expect_true_samples()
}

test "in any order of tasks, a slot with no time to spare gives each device its answer time" {
  given = slot_table.parse(
    full_bus.replace("reply=40", "reply=40 answer=40ms").replace("reply=20", "reply=20 answer=9ms")
  )
  silences = [Silence { address: each(1, 3), from: 500ms }]
  trial = Trial { given, silences, own_turnarounds: [1ms, 9ms, 40ms, 40ms] }
  simulate(only: [], () => trial.poll_on_time(1s)).expect_true_samples()
}

test "the owner's rig has room for its slow thermocouples, and none goes stale" {
  given = slot_table.parse(bench.thermocouple_rig())
  own_turnarounds = given.devices.map(device => device.answer)
  outcome = Trial { given, own_turnarounds }.poll_on_time(3500ms)
  expect outcome.events.all(event => event.what is :sample(_))
}

test "in any order of tasks, dead devices take no time from the one that answers" {
  given = slot_table.parse(full_bus)
  alive = each(1, 3)
  silences = given.devices.filter_map(device => {
    if device.address == alive { none } else { Silence { address: device.address } }
  })

  outcome = simulate(only: [], () => Trial { given, silences, turnaround: 8ms }.poll_on_time(1s))
  expect outcome.story("b") == "S" and outcome.story("d") == "S"
}

test "a device is flagged after its deadline, and within a slot of it" {
  given = slot_table.parse(full_bus)
  began = Clock.now()
  outcome = Trial { given, silences: [Silence { address: 2, from: 300ms }] }.poll_on_time(1s)
  last = outcome.answers.last_where(answer => answer.address == 2) else panic("b answers at first")
  flag = outcome.events.first_where(event => event.what is :stale) else panic("b is flagged")
  expect 250ms < flag.at.time - began - last.asked_at <= 350ms
}

const every_10ms = """
  slot 10ms
  budget 11
  baud 115200
  device a address=0 period=10ms reply=1 deadline=20ms
  """

test "polling goes on after the sequence number wraps" {
  outcome = Trial { given: slot_table.parse(every_10ms) }.poll_on_time(2999ms)
  expect outcome.story("a") == ".".repeat(300)
}

test "a reply that comes after its turn isn't taken for the next poll's" {
  outcome = Trial { given: slot_table.parse(every_10ms), turnaround: 12ms }.poll(100ms)
  expect outcome.events.map(event => event.what) == [:stale]
}

test "a reply that was left over from an earlier run isn't a sample" {
  left_over = frame.reply(address: 0, sequence: 0, reading: [0xee])
  outcome = Trial { given: slot_table.parse(every_10ms), left_over }.poll(15ms)
  expect outcome.events.map(event => event.what) == [:sample([0]), :sample([1])]
}

test "an answer that's on its way when the polling stops is logged" {
  text = "slot 1s\nbudget 11\nbaud 9600\ndevice a address=0 period=1s reply=1 deadline=2s"
  outcome = Trial { given: slot_table.parse(text), turnaround: 400ms }.poll(1200ms)
  expect outcome.events.map(event => event.what) == [:sample([0]), :sample([1])]
}

test "a stop waits for a silent device until its turn ends, but no more than 5 s" {
  (slot, stopped_by, timeouts) = each((3s, 3s, 1), (1h, 6s, 0))
  device = "device a address=0 period=1h reply=1 deadline=2h"
  given = slot_table.parse("slot {slot}\nbudget 11\nbaud 9600\n{device}")
  expect Trial { given, silences: [Silence { address: 0 }] }.poll(1s).took == stopped_by
  expect Log.lines.count(line => line.starts_with("warn: timeout")) == timeouts
}

test "wherever a stop comes, every answer is logged and nothing more is asked" (
  instruments: Instruments,
  stop: Millis,
) {
  outcome = tightest_trial(instruments).poll(1ms * stop)
  outcome.expect_true_samples()
  expect outcome.requests.all(request => request.sent_at <= 1ms * stop)
  expect outcome.took <= 1ms * stop + outcome.given.bus.slot
}

test "however late a signal's cancel comes, every answer is logged and nothing more is asked" (
  instruments: Instruments,
  stop: Millis,
  lag: Millis,
) with Signals = FakeSignals.new() {
  trial = Trial { ..tightest_trial(instruments), retry: each(false, true) }
  :held(catcher, _) =
    Signals.catch([:term], mutes: false, ms: 60_000) else panic("a fake catches it")
  Signals.after(1ms * stop, :term)
  outcome = with Stop = Watch { catcher } { trial.poll(1ms * (stop + lag)) }
  outcome.expect_true_samples()
  expect outcome.requests.all(request => request.sent_at < 1ms * stop)
  expect outcome.requests.is_empty() == (stop == 0)
}

test "after the master is held up, it keeps to the budget and owns up to the gap" {
  given = slot_table.parse(full_bus)
  stalls = [(1ms * each(200, 215, 260), 1ms * each(500, 540, 585))]
  outcome = Trial { given, stalls }.poll(1500ms, checking: :wire)
  outcome.expect_true_samples(arrived_by: 1500ms)
  for device in given.devices { expect outcome.story(device.name).replace(".", "") == "SR" }
  expect Log.lines.any(line => line.starts_with("warn: poll missed"))
}

// The slots that the records say the device missed.
fn missed_slots(device: Str, gap: Int) -> List<Int> {
  Log.lines.flat_map(line => {
    rest = line.strip_prefix("warn: poll missed device=\"{device}\" slot=") else return List<Int>()
    (first, count) = rest.cut_text(" count=")
    (some(slot), some(polls)) = (first.to_int(), count?.to_int()) else panic("numbers")
    List.filled_by(polls, i => slot + i * gap)
  })
}

test "every poll of a long stall is reported as missed" {
  text = "slot 100ms\nbudget 11\nbaud 9600\ndevice a address=0 period=200ms reply=1 deadline=1h"

  // The stall comes either during a poll or between two.
  _ = Trial { given: slot_table.parse(text), stalls: [(each(205ms, 250ms), 900ms)] }.poll(2s)
  expect missed_slots("a", gap: 2) == [4, 6, 8, 10]
}

type Stalls = List<(Millis, Millis)> where it.size <= 3

test "whatever the stalls, each planned poll is either sent or reported as missed" (
  instruments: Instruments,
  stalls: Stalls,
) {
  held_up = stalls.map(((at, length)) => (1ms * at, 1ms * length))
  outcome = Trial { given: tightest_table(describe(instruments).0), stalls: held_up }.poll(6999ms)
  for entry in outcome.planned.entries {
    sent = outcome.requests
      .filter(request => request.address == entry.device.address)
      .map(request => outcome.slot(request))
    own = List.filled_by(70, slot => slot).filter(slot => slot % entry.gap == entry.first)
    expect (sent + missed_slots(entry.device.name, entry.gap)).sorted() == own
  }
}

test "whatever is lost or late, no slot is over its budget and no reply is talked over" {
  silences = [Silence { address: 2, from: 100ms }]
  trial = Trial { given: slot_table.parse(full_bus), silences }
  trial.poll(600ms, checking: :wire_under_faults).expect_true_samples(arrived_by: 600ms)
}

test "a line that fails stops the polling" {
  trial = Trial { given: slot_table.parse(full_bus) }
  Line.send.answer_next(:stuck)
  expect trial.poll(forever) fails LineFailure.stuck

  Line.send.answer_next(:closed)
  expect trial.poll(forever) fails LineFailure.closed

  // It's read once before the request, and then for the reply.
  if each(false, true) { Line.read.answer_next(:ok([])) }
  Line.read.answer_next(:closed)
  expect trial.poll(forever) fails LineFailure.closed
}

// Its device is given all of its slot, and the next three are empty.
const lone_device = """
  slot 100ms
  budget 20
  baud 20000
  device a address=1 period=400ms reply=10 deadline=600ms
  """

fn retrying(text: Str, damaged: [(u8, u8)]) -> Trial {
  Trial { given: slot_table.parse(text), retry: true, damaged }
}

test "a damaged reply is asked for again, and costs no flag" {
  outcome = retrying(lone_device, damaged: [(1, 1)]).poll_on_time(899ms)
  expect outcome.retries == [Request { address: 1, sequence: 2, sent_at: 500ms }]
  expect outcome.story("a") == "..."
  expect Log.lines == [
    `debug: poll device="a" slot=0 slot_bytes=20`,
    `warn: timeout device="a" slot=4 slot_bytes=20`,
    `debug: poll device="a" slot=5 slot_bytes=20 retry=1`,
    `debug: poll device="a" slot=8 slot_bytes=20`,
  ]
}

test "a retry isn't retried" {
  _ = retrying(lone_device, damaged: [(1, 0), (1, 1)]).poll_on_time(499ms)
  expect Log.lines == [
    `warn: timeout device="a" slot=0 slot_bytes=20`,
    `warn: timeout device="a" slot=1 slot_bytes=20 retry=1`,
    `debug: poll device="a" slot=4 slot_bytes=20`,
  ]
}

test "a device that's flagged stale isn't retried" {
  trial = Trial { ..retrying(lone_device, damaged: []), silences: [Silence { address: 1 }] }
  outcome = trial.poll_on_time(2s)
  expect outcome.retries.map(retry => retry.sent_at) == [100ms, 500ms]
}

test "a retry with no room gives way to the next planned poll, and leaves no record" {
  outcome = retrying(full_bus, damaged: [(3, 1)]).poll_on_time(999ms)
  expect outcome.retries.is_empty()
  expect Log.lines.count(line => line.starts_with("warn")) == 1
}

test "a stop comes before a retry that's waiting, and lets one that's under way finish" {
  (stop, story) = each((50ms, ""), (150ms, "."))
  trial = Trial { ..retrying(lone_device, damaged: [(1, 0)]), turnaround: 90ms }
  outcome = trial.poll_on_time(stop)
  expect outcome.story("a") == story and outcome.retries.size == story.size
}

// Whether the slot has the bytes and the given time for a retry of the poll at that time, and for
// each planned poll that it hasn't sent by then.
fn Outcome.has_room(self, poll: Request, at: Duration) -> Bool {
  bus = @planned.bus
  slot = at / bus.slot
  sent = (@polls + @retries).filter(request => bus.slot * slot <= request.sent_at < at)
  to_come = [@entry(poll)] + @planned.entries.filter(entry => {
    slot % entry.gap == entry.first and not sent.any(one => one.address == entry.device.address)
  })

  bytes = to_come.sum(entry => entry.device.reply_size + 10)
  waits = 1us * to_come.sum(entry => given_time(@planned, entry).micros())
  sent.sum(request => @entry(request).device.reply_size + 10) + bytes <= bus.budget
    and 10s * bytes <= (bus.slot * (slot + 1) - at - waits) * bus.baud
}

// The bus is free as a slot begins, as an answer ends and just before a planned poll. If no retry
// went then, none that was waiting had room.
fn Outcome.expect_no_needless_wait(self, stop: Duration) {
  chances = List.filled_by(stop / @planned.bus.slot, slot => @planned.bus.slot * slot)
    + @answers.map(answer => answer.arrives_at)
    + @polls.map(poll => poll.sent_at)
  for at in chances {
    if at >= stop or @retries.any(retry => retry.sent_at == at) { continue }
    for poll in @polls {
      if not @may_retry(poll, at) or not @has_room(poll, at) { continue }
      expect @retries.any(
        retry => retry.address == poll.address and poll.sent_at < retry.sent_at < at
      ) or @events.any(event => event.what is :stale and event.at.elapsed == at)
    }
  }
}

// The table has room for the instruments in one slot. Their periods, deadlines and answer times are
// drawn too, so some slots have room for retries and others don't.
fn noisy_trial(instruments: [Instrument], edit rng: random.Rng) -> Trial {
  (lines, silences) = describe(instruments)
  var text = ""
  for line in lines.lines() { text.add("{line} answer={1 + rng.below(8)}ms\n") }
  budget = instruments.sum(one => one.reply_size + 10) + rng.below(2) * rng.below(1000)
  baud = budget * (200 + rng.below(800))
  given = slot_table.parse("slot 100ms\nbudget {budget}\nbaud {baud}\n{text}")
  Trial { given, retry: true, silences, damaged: drawn_damage(given, edit rng) }
}

// About one reply in three.
fn drawn_damage(given: Table, edit rng: random.Rng) -> List<(u8, u8)> {
  var damaged = List<(u8, u8)>()
  for device in given.devices {
    for sequence in 0..30 {
      if rng.below(3) == 0 { damaged.push((device.address, u8(sequence))) }
    }
  }

  damaged
}

test "on any bus, a retry goes as soon as there's room, and costs no other answer" (
  instruments: Instruments,
  stop: Millis,
  seed: u16,
) {
  var rng = random.new(u64(seed))
  trial = noisy_trial(instruments, edit rng)
  planned = planner.make_plan(trial.given)

  // Each device answers at once, or takes all of its given time.
  own_turnarounds = planned.entries.map(entry => given_time(planned, entry) * rng.below(2))
  Trial { ..trial, own_turnarounds }.poll_on_time(1ms * stop).expect_no_needless_wait(1ms * stop)
}

// Slot 0 is tight, so both devices are given 40 ms. In slot 1, `often` is alone.
const uneven_bus = """
  slot 100ms
  budget 100
  baud 20000
  device often  address=1 period=100ms reply=10 deadline=1s
  device seldom address=2 period=200ms reply=10 deadline=1s
  """

// The first reply of `seldom` is damaged, and it takes all of its given time to answer.
fn slow_retry_on_uneven_bus() -> Trial {
  Trial { ..retrying(uneven_bus, damaged: [(2, 0)]), own_turnarounds: [0ms, 40ms] }
}

test "in any order of tasks, a retry goes ahead of a dead device that would use up the slot" {
  trial = Trial { ..slow_retry_on_uneven_bus(), silences: [Silence { address: 1 }] }
  outcome = simulate(only: [], () => trial.poll_on_time(399ms))
  expect outcome.retries.has(Request { address: 2, sequence: 1, sent_at: 100ms })
  expect outcome.story("seldom") == ".."
}

test "in any order of tasks, a stop during a retry keeps back the planned poll behind it" {
  trial = slow_retry_on_uneven_bus()
  outcome = simulate(only: [], () => trial.poll_on_time(120ms))
  expect outcome.retries.size == 1 and outcome.polls.size == 2
}

test "on a light bus, a shorter period saves the flag that a retry doesn't" {
  (period, is_flagged) = each((100ms, true), (50ms, false))
  text = """
    slot 50ms
    budget 200
    baud 115200
    device a address=1 period={period} reply=4 deadline=150ms
    device b address=2 period={period} reply=4 deadline=150ms
    """
  outcome = Trial { ..retrying(text, damaged: [(1, 3)]), turnaround: 2ms }.poll_on_time(999ms)
  expect outcome.story("a").contains("S") == is_flagged
}

test "on the owner's rig, retries save the flags that damaged replies would cost" {
  // Each deadline is a period and a half.
  var text = bench.thermocouple_rig()
  for ms in [300, 600, 1500, 3000] {
    text = text.replace("deadline={ms}ms", "deadline={ms / 2}ms")
  }

  given = slot_table.parse(text)

  // One device of each kind has its second reply damaged.
  damaged = [1, 7, 15, 31, 35].map(address => (u8(address), u8(1)))
  own_turnarounds = given.devices.map(device => if device.answer == 10ms { 10ms } else { 1ms })
  outcome = Trial { given, retry: true, damaged, own_turnarounds }.poll_on_time(1700ms)
  expect outcome.retries.map(retry => retry.address).sorted() == [1, 7, 15, 31, 35]
  expect outcome.events.all(event => event.what is :sample(_))
}

test "whatever the stalls, retries keep to the budget, and only follow a timeout" (
  instruments: Instruments,
  stalls: Stalls,
  seed: u16,
) {
  var rng = random.new(u64(seed))
  held_up = stalls.map(((at, length)) => (1ms * at, 1ms * (length / 5)))
  trial = Trial { ..noisy_trial(instruments, edit rng), stalls: held_up }
  outcome = trial.poll(2s, checking: :wire)
  outcome.expect_true_samples()
  outcome.expect_lawful_retries()
}
