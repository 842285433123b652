import random
import system { FakeLog }
import ./bench { Request, Silence }
import ./outcome { Outcome }
import ./planner
import ./sample_rigs { Instruments, Millis, full_bus, noisy_trial }
import ./slot_table
import ./stop { Stop, Watch }
import ./time_model { given_time }
import ./trial { Trial }

with Log = FakeLog.new(), Stop = Watch {}

// Its device is given all of its slot, and the next three are empty.
const lone_device = """
  slot 100ms
  budget 20
  baud 20000
  device a address=1 period=400ms reply=10 deadline=600ms
  """

// Slot 0 is tight, so both devices are given 40 ms. In slot 1, `often` is alone.
const uneven_bus = """
  slot 100ms
  budget 100
  baud 20000
  device often  address=1 period=100ms reply=10 deadline=1s
  device seldom address=2 period=200ms reply=10 deadline=1s
  """

fn retrying(text: Str, damaged: [(u8, u8)]) -> Trial {
  Trial { given: slot_table.parse(text), retry: true, damaged }
}

// The first reply of `seldom` is damaged, and it takes all of its given time to answer.
fn slow_retry_on_uneven_bus() -> Trial {
  Trial { ..retrying(uneven_bus, damaged: [(2, 0)]), own_turnarounds: [0ms, 40ms] }
}

// Whether the slot has the bytes and the given time for a retry of the poll at that time, and for
// each planned poll that it hasn't sent by then.
fn Outcome.has_room(self, poll: Request, at: Duration) -> Bool {
  bus = @planned.bus
  slot = at / bus.slot
  sent = (@polls + @retries).filter(request => bus.slot * slot <= request.sent_at < at)
  to_come = [@entry(poll)] + @planned.entries.filter(entry => {
    slot % entry.gap == entry.first and not sent.any(one => one.address == entry.device.address)
  })

  bytes = to_come.sum(entry => entry.device.reply_size + 10)
  waits = 1us * to_come.sum(entry => given_time(@planned, entry).micros())
  sent.sum(request => @entry(request).device.reply_size + 10) + bytes <= bus.budget
    and 10s * bytes <= (bus.slot * (slot + 1) - at - waits) * bus.baud
}

// The bus is free as a slot begins, as an answer ends and just before a planned poll. If no retry
// went then, none that was waiting had room.
fn Outcome.expect_no_needless_wait(self, stop: Duration) {
  chances = List.filled_by(stop / @planned.bus.slot, slot => @planned.bus.slot * slot)
    + @answers.map(answer => answer.arrives_at)
    + @polls.map(poll => poll.sent_at)
  for at in chances {
    if at >= stop or @retries.any(retry => retry.sent_at == at) { continue }
    for poll in @polls {
      if not @may_retry(poll, at) or not @has_room(poll, at) { continue }
      expect @retries.any(
        retry => retry.address == poll.address and poll.sent_at < retry.sent_at < at
      ) or @events.any(event => event.what is :stale and event.at.elapsed == at)
    }
  }
}

test "a damaged reply is asked for again, and costs no flag" {
  outcome = retrying(lone_device, damaged: [(1, 1)]).poll_on_time(899ms)
  expect outcome.retries == [Request { address: 1, sequence: 2, sent_at: 500ms }]
  expect outcome.story("a") == "..."
  expect Log.lines == [
    `debug: poll device="a" slot=0 slot_bytes=20`,
    `warn: timeout device="a" slot=4 slot_bytes=20`,
    `debug: poll device="a" slot=5 slot_bytes=20 retry=1`,
    `debug: poll device="a" slot=8 slot_bytes=20`,
  ]
}

test "a retry isn't retried" {
  _ = retrying(lone_device, damaged: [(1, 0), (1, 1)]).poll_on_time(499ms)
  expect Log.lines == [
    `warn: timeout device="a" slot=0 slot_bytes=20`,
    `warn: timeout device="a" slot=1 slot_bytes=20 retry=1`,
    `debug: poll device="a" slot=4 slot_bytes=20`,
  ]
}

test "a device that's flagged stale isn't retried" {
  trial = Trial { ..retrying(lone_device, damaged: []), silences: [Silence { address: 1 }] }
  outcome = trial.poll_on_time(2s)
  expect outcome.retries.map(retry => retry.sent_at) == [100ms, 500ms]
}

test "a retry with no room gives way to the next planned poll, and leaves no record" {
  outcome = retrying(full_bus, damaged: [(3, 1)]).poll_on_time(999ms)
  expect outcome.retries.is_empty()
  expect Log.lines.count(line => line.starts_with("warn")) == 1
}

test "a stop comes before a retry that's waiting, and lets one that's under way finish" {
  (stop, story) = each((50ms, ""), (150ms, "."))
  trial = Trial { ..retrying(lone_device, damaged: [(1, 0)]), turnaround: 90ms }
  outcome = trial.poll_on_time(stop)
  expect outcome.story("a") == story and outcome.retries.size == story.size
}

test "on any bus, a retry goes as soon as there's room, and costs no other answer" (
  instruments: Instruments,
  stop: Millis,
  seed: u16,
) {
  var rng = random.new(u64(seed))
  trial = noisy_trial(instruments, edit rng)
  planned = planner.make_plan(trial.given)

  // Each device answers at once, or takes all of its given time.
  own_turnarounds = planned.entries.map(entry => given_time(planned, entry) * rng.below(2))
  Trial { ..trial, own_turnarounds }.poll_on_time(1ms * stop).expect_no_needless_wait(1ms * stop)
}

test "in any order of tasks, a retry goes ahead of a dead device that would use up the slot" {
  trial = Trial { ..slow_retry_on_uneven_bus(), silences: [Silence { address: 1 }] }
  outcome = simulate(only: [], () => trial.poll_on_time(399ms))
  expect outcome.retries.has(Request { address: 2, sequence: 1, sent_at: 100ms })
  expect outcome.story("seldom") == ".."
}

test "in any order of tasks, a stop during a retry keeps back the planned poll behind it" {
  trial = slow_retry_on_uneven_bus()
  outcome = simulate(only: [], () => trial.poll_on_time(120ms))
  expect outcome.retries.size == 1 and outcome.polls.size == 2
}

test "on a light bus, a shorter period saves the flag that a retry doesn't" {
  (period, is_flagged) = each((100ms, true), (50ms, false))
  text = """
    slot 50ms
    budget 200
    baud 115200
    device a address=1 period={period} reply=4 deadline=150ms
    device b address=2 period={period} reply=4 deadline=150ms
    """
  outcome = Trial { ..retrying(text, damaged: [(1, 3)]), turnaround: 2ms }.poll_on_time(999ms)
  expect outcome.story("a").contains("S") == is_flagged
}

test "on the owner's rig, retries save the flags that damaged replies would cost" {
  // Each deadline is a period and a half.
  var text = bench.thermocouple_rig()
  for ms in [300, 600, 1500, 3000] {
    text = text.replace("deadline={ms}ms", "deadline={ms / 2}ms")
  }

  given = slot_table.parse(text)

  // One device of each kind has its second reply damaged.
  damaged = [1, 7, 15, 31, 35].map(address => (u8(address), u8(1)))
  own_turnarounds = given.devices.map(device => if device.answer == 10ms { 10ms } else { 1ms })
  outcome = Trial { given, retry: true, damaged, own_turnarounds }.poll_on_time(1700ms)
  expect outcome.retries.map(retry => retry.address).sorted() == [1, 7, 15, 31, 35]
  expect outcome.events.all(event => event.what is :sample(_))
}
