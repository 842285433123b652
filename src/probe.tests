import random
import sim
import tasks
import ./bench { Bench, FakeLine, FineTime, LinuxTimer, Request, Silence, Wire, slowdown }
import ./bus_line { Line }
import ./planner
import ./slot_table
import ./stop { Stop, Watch }

with Stop = Watch {}

// A byte takes 0.1 ms, so each poll's take 2 ms, and each device is given 3 ms.
const four_devices = """
  slot 20ms
  budget 80
  baud 100000
  device a address=9 period=20ms reply=10 deadline=1s
  device b address=2 period=20ms reply=10 deadline=1s
  device c address=7 period=20ms reply=10 deadline=1s
  device d address=4 period=20ms reply=10 deadline=1s
  """

data Outcome { are_all_ok: Bool, lines: List<Text>, requests: List<Request>, took: Duration }

// Probes devices that take those times to answer, on a machine that keeps time.
fn probe(
  text: Str,
  turnarounds: [Duration],
  silences: [Silence] = [],
  stop: Duration = 1000h,
) -> Outcome {
  sim.set_max_delay(0ms)
  given = slot_table.parse(text)
  planned = planner.make_plan(given)
  start = Clock.monotonic()
  with Clock, Timer = FineTime.new(), Bench = Wire.new(given, start, silences), Line = FakeLine {} {
    for i, time in turnarounds { Bench.set_turnaround(given.devices[i].address, time) }
    var lines = List<Text>()
    are_all_ok = with Timer = LinuxTimer {} {
      tasks.limit_waits(stop * slowdown, () => run(planned, found => lines.push(found.line())))
    }

    Outcome { are_all_ok, lines, requests: Bench.requests(), took: Clock.monotonic() - start }
  }
}

test "each device is asked five times, in the table's order, and gets its own verdict" {
  silences = [Silence { address: 7, until: 500ms }, Silence { address: 4 }]
  outcome = probe(four_devices, [1500us, 10_500us, 2ms], silences)
  expect outcome.lines == [
    "a: 5 of 5 answered, slowest 2ms, given 3ms: ok",
    "b: 5 of 5 answered, slowest 11ms, given 3ms: too slow",
    "c: 4 of 5 answered, slowest 2ms, given 3ms: unreliable",
    "d: 0 of 5 answered: silent",
  ]

  expect not outcome.are_all_ok
  expect outcome.requests.map(request => Int(request.address))
    == [9, 2, 7, 4].flat_map(address => List.filled(5, address))
}

test "a microsecond too long for any one device fails the probe" {
  var turnarounds = List.filled(4, 3ms)
  expect probe(four_devices, turnarounds).are_all_ok
  turnarounds[each(0..4)] += 1us
  expect not probe(four_devices, turnarounds).are_all_ok
}

// The line for a lone device, whose bytes take 20 ms.
fn line_for(slot: Duration, turnaround: Duration) -> Text {
  device = "device a address=1 period=1h reply=10 deadline=2h"
  probe("slot {slot}\nbudget 20\nbaud 10000\n{device}", [turnaround]).lines.join("")
}

// A reply that's too late comes while the next request's is awaited.
test line_for {
  50ms, 1s     => "a: 5 of 5 answered, slowest 1s, given 30ms: too slow"
  50ms, 1100ms => "a: 0 of 5 answered: silent"
  50ms, 1001ms => "a: 0 of 5 answered: silent"
  3s, 2980ms   => "a: 5 of 5 answered, slowest 2.98s, given 2.98s: ok"
  3s, 2981ms   => "a: 0 of 5 answered: silent"
}

test "a damaged reply, and one to another request, don't count" {
  sim.set_max_delay(0ms)
  given = slot_table.parse(four_devices)
  reading = List.filled(10, u8(1))
  var damaged = frame.reply(9, 0, reading)
  damaged[4] ^= 1
  heard = each(damaged, frame.reply(9, 1, reading), frame.reply(2, 0, reading))
  silences = [Silence { address: 9, until: 500ms }]
  with Bench = Wire.new(given, Clock.monotonic(), silences), Line = FakeLine {} {
    // The line is read once before the request, and then for the reply.
    Line.read.answer_next(:ok([]))
    Line.read.answer_next(:ok(heard))
    var verdicts = List<finding.Verdict>()
    expect not run(planner.make_plan(given), found => verdicts.push(found.verdict()))
    expect verdicts == [:unreliable, :ok, :ok, :ok]
  }
}

test "on any bus, no stretch as long as a slot is over the budget, and each verdict is true" (
  seed: u16,
) {
  var rng = random.new(u64(seed))
  sizes = List.filled_by(1 + rng.below(5), _ => 1 + rng.below(60))
  budget = 10 + (sizes.max() else panic("there's a device")) + rng.below(100)
  var text = "slot 20ms\nbudget {budget}\nbaud 100000\n"
  for i, size in sizes {
    text.add("device d{i} address={i} period=100ms reply={size} deadline=1s\n")
  }

  turnarounds = sizes.map(_ => 1us * rng.below(if rng.below(3) == 0 { 30_000 } else { 500 }))
  silences = [Silence { address: u8(rng.below(8)), from: 1ms * rng.below(100), until: 2s }]
  outcome = probe(text, turnarounds, silences)

  // When each byte began to cross. An exchange's come after the last one's.
  var crossings = List<Duration>(), missed = Set<u8>()
  for request in outcome.requests {
    expect crossings.all(time => time < request.sent_at)
    for byte in 0..5 { crossings.push(request.sent_at + 100us * byte) }
    gap = silences[0]
    if gap.address == request.address and gap.from <= request.sent_at < gap.until {
      missed.add(request.address)
      continue
    }

    for byte in 5..10 + sizes[request.address] {
      crossings.push(request.sent_at + turnarounds[request.address] + 100us * byte)
    }
  }

  for i in budget..crossings.size { expect crossings[i] - crossings[i - budget] >= 20ms }
  for i, given in planner.make_plan(slot_table.parse(text)).given_times() {
    is_ok = not missed.has(u8(i)) and turnarounds[i] <= 1ms * given.ms()
    expect outcome.lines[i].ends_with(": ok") == is_ok
  }

  expect outcome.are_all_ok == outcome.lines.all(line => line.ends_with(": ok"))
}

test "long slots don't hold up a probe that's within the budget" {
  text = "slot 1h\nbudget 100\nbaud 100000\ndevice a address=1 period=1h reply=10 deadline=2h"
  expect probe(text, [1ms]).took == 15ms
}

test "after a stop nothing more is asked, and only finished devices are reported" {
  stop = 1ms * each(0..100)
  outcome = probe(four_devices, List.filled(4, 3ms), stop: stop)
  expect not outcome.are_all_ok
  expect outcome.requests.all(request => request.sent_at <= stop)
  expect outcome.lines.all(line => line.ends_with(": ok"))
  expect outcome.lines.size * 5 <= outcome.requests.size <= outcome.lines.size * 5 + 5
}

test "a stop ends a long wait for the budget at once, and one for a reply after 5 s" {
  text = "slot 1h\nbudget 20\nbaud 100000\ndevice a address=1 period=1h reply=10 deadline=2h"
  expect probe(text, [], stop: 1s).took == 1s
  outcome = probe(text, [], [Silence { address: 1 }], stop: 1s)
  expect outcome.took == 6s and outcome.lines.is_empty()
}

test "the probe's times make a table that the owner's rig passes" {
  text = bench.thermocouple_rig()
  turnarounds = slot_table.parse(text).devices.map(device => device.answer)
  before = probe(text.replace(" answer=10ms", "").replace("answer 2ms", ""), turnarounds)
  expect before.lines.any(line => line.starts_with("tc") and line.ends_with("too slow"))
  expect before.lines.count(line => line.contains("slowest 10ms")) == 16
  expect probe(text, turnarounds).are_all_ok
}

test "a line that fails ends the probe" {
  given = slot_table.parse(four_devices)
  with Bench = Wire.new(given, Clock.monotonic(), []), Line = FakeLine {} {
    Line.send.answer_next(:stuck)
    expect run(planner.make_plan(given), _ => {}) fails bus_line.LineFailure.stuck
  }
}
