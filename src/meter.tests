import ./planner
import ./slot_table

// Each slot of 100 ms has polls of 20, 30 and 50 bytes, and a byte takes 0.5 ms.
fn full_meter(answer_of_c: Str = "") -> Meter {
  text = """
    slot 100ms
    budget 100
    baud 20000
    device a address=1 period=100ms reply=10 deadline=1s
    device b address=2 period=100ms reply=20 deadline=1s
    device c address=3 period=100ms reply=40 deadline=1s {answer_of_c}
    """
  Meter.new(planner.make_plan(slot_table.parse(text)))
}

fn Meter.poll(
  edit self,
  slot: Size,
  bytes: u32,
  now: Duration,
  wait: SlotLength = 1ms,
) -> Duration? {
  end = try @begin_turn(slot, bytes, wait, now)
  @charge()
  end
}

test "silent devices each get their bytes' time and a third of the rest, in any order" {
  var meter = full_meter()
  expect meter.poll(0, 20, 0ms) == 26_666us
  expect meter.poll(0, 30, 26_666us) == 58_333us
  expect meter.poll(0, 50, 58_333us) == 100ms
  expect meter.charged == 100
  expect meter.poll(1, 50, 100ms) == 141_666us
  expect meter.poll(1, 20, 141_666us) == 168_333us
  expect meter.charged == 70
}

test "a quick reply leaves more time for the others" {
  var meter = full_meter()
  expect meter.poll(0, 50, 0ms) == 41_666us
  expect meter.poll(0, 20, 30ms) == 62_500us
}

test "a late start costs each of the slot's polls the same" {
  var meter = full_meter()
  expect meter.poll(0, 20, 20ms) == 40ms
  expect meter.poll(0, 30, 40ms) == 65ms
  expect meter.poll(0, 50, 65ms) == 100ms
}

test "a poll that's too late gives up its share, and isn't charged" {
  var meter = full_meter()
  expect meter.poll(0, 50, 50ms) is none
  expect meter.poll(0, 20, 50ms) == 72_500us
  expect meter.charged == 20
}

test "a poll gets no turn outside its slot" {
  var meter = full_meter()
  expect meter.poll(1, 20, each(99ms, 200ms)) is none
}

test "silent devices each get their own answer time, and a third of what's spare" {
  var meter = full_meter("answer=39ms")
  expect meter.poll(0, 20, 0ms) == 14ms
  expect meter.poll(0, 50, 14ms, wait: 39ms) == 81ms
  expect meter.poll(0, 30, 81ms) == 100ms
}

test "a late start costs slow and quick devices the same" {
  var meter = full_meter("answer=48ms")
  expect meter.poll(0, 50, 1500us, wait: 48ms) == 74ms
  expect meter.poll(0, 20, 74ms) == 84_500us
  expect meter.poll(0, 30, 84_500us) == 100ms
}

test "after a very late start, a slow device doesn't take the time of the others' bytes" {
  var meter = full_meter("answer=48ms")
  expect meter.poll(0, 50, 30ms, wait: 48ms) == 75ms
}

// Even slots of 100 ms have polls of 20 and 30 bytes, which are each given 37.5 ms. Odd slots are
// empty, and a byte takes 0.5 ms.
fn roomy_meter(budget: Int = 100, baud: Int = 20_000) -> Meter {
  text = """
    slot 100ms
    budget {budget}
    baud {baud}
    device a address=1 period=200ms reply=10 deadline=1s
    device b address=2 period=200ms reply=20 deadline=1s
    """
  given = slot_table.parse(text)
  Meter.new(
    plan.check(given, given.devices.map(device => plan.Entry { device, gap: 2, first: 0 }), 2)
  )
}

fn Meter.retry(
  edit self,
  bytes: u32,
  given: SlotLength,
  now: Duration,
  owed: Duration = 0s,
) -> Duration? {
  end = try @begin_retry(now / 100ms, bytes, 1ms, given, owed.micros(), now)
  @charge()
  end
}

test "a retry needs its bytes' time and its given time, and is charged" {
  var meter = roomy_meter()
  _ = meter.poll(0, 20, 0ms)
  _ = meter.poll(0, 30, 47_500us)
  expect meter.retry(20, 37_500us, 52_501us) is none
  expect meter.charged == 50
  expect meter.retry(20, 37_500us, 52_500us) == 100ms
  expect meter.charged == 70
}

test "a retry leaves the bytes of the polls that are still to come" {
  budget = each(69, 70)
  var meter = roomy_meter(budget)
  _ = meter.poll(0, 20, 0ms)
  expect (meter.retry(20, 5ms, 10ms, owed: 5ms) is none) == (budget == 69)
}

test "retries together keep to the budget" {
  var meter = roomy_meter(budget: 50)
  expect meter.retry(30, 5ms, 100ms) == 120ms
  expect meter.retry(21, 5ms, 120ms) is none
  expect meter.retry(20, 5ms, 120ms) == 135ms
}

test "a retry goes ahead of planned polls only if each keeps its given time" {
  var meter = roomy_meter()
  expect meter.retry(20, 15ms, 0ms, owed: 50_001us) is none
  expect meter.retry(20, 15ms, 0ms, owed: 50ms) == 25ms
  expect meter.poll(0, 20, 25ms, wait: 45ms) == 80ms
  expect meter.poll(0, 30, 80ms, wait: 5ms) == 100ms
}

test "an empty slot has room to retry all the polls of another, at any speed" {
  var meter = roomy_meter(baud: each(20_000..20_050))
  given = meter.planned.given_times()
  end = meter.retry(20, given[0], 100ms) else panic("the slot is empty")
  expect meter.retry(30, given[1], end) is not none
}

test "a late machine shortens a retry that has no time to spare, and doesn't cost it its turn" {
  var meter = roomy_meter()
  expect meter.retry(20, 37_500us, 100_200us) == 147_700us
  expect meter.retry(30, 37_500us, 147_900us) == 200ms
}

test "a retry that's too late for its answer time isn't sent" {
  var meter = roomy_meter()
  expect meter.retry(20, 37_500us, 189_001us) is none
  expect meter.retry(20, 37_500us, 189ms) == 200ms
}
