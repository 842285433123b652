import ./planner
import ./slot_table

// Each slot of 100 ms has polls of 20, 30 and 50 bytes, and a byte takes 0.5 ms.
fn full_meter(answer_of_c: Str = "") -> Meter {
  text = """
    slot 100ms
    budget 100
    baud 20000
    device a address=1 period=100ms reply=10 deadline=1s
    device b address=2 period=100ms reply=20 deadline=1s
    device c address=3 period=100ms reply=40 deadline=1s {answer_of_c}
    """
  Meter.new(planner.make_plan(slot_table.parse(text)))
}

fn Meter.poll(
  edit self,
  slot: Size,
  bytes: u32,
  now: Duration,
  answer: AnswerTime = 1ms,
) -> Duration? {
  end = try @begin_turn(slot, bytes, answer, now)
  @charge()
  end
}

test "silent devices each get their bytes' time and a third of the rest, in any order" {
  var meter = full_meter()
  expect meter.poll(0, 20, 0ms) == 26_666us
  expect meter.poll(0, 30, 26_666us) == 58_333us
  expect meter.poll(0, 50, 58_333us) == 100ms
  expect meter.charged == 100
  expect meter.poll(1, 50, 100ms) == 141_666us
  expect meter.poll(1, 20, 141_666us) == 168_333us
  expect meter.charged == 70
}

test "a quick reply leaves more time for the others" {
  var meter = full_meter()
  expect meter.poll(0, 50, 0ms) == 41_666us
  expect meter.poll(0, 20, 30ms) == 62_500us
}

test "a late start costs each of the slot's polls the same" {
  var meter = full_meter()
  expect meter.poll(0, 20, 20ms) == 40ms
  expect meter.poll(0, 30, 40ms) == 65ms
  expect meter.poll(0, 50, 65ms) == 100ms
}

test "a poll that's too late gives up its share, and isn't charged" {
  var meter = full_meter()
  expect meter.poll(0, 50, 50ms) is none
  expect meter.poll(0, 20, 50ms) == 72_500us
  expect meter.charged == 20
}

test "a poll gets no turn outside its slot" {
  var meter = full_meter()
  expect meter.poll(1, 20, each(99ms, 200ms)) is none
}

test "silent devices each get their own answer time, and a third of what's spare" {
  var meter = full_meter("answer=39ms")
  expect meter.poll(0, 20, 0ms) == 14ms
  expect meter.poll(0, 50, 14ms, answer: 39ms) == 81ms
  expect meter.poll(0, 30, 81ms) == 100ms
}

test "a late start costs slow and quick devices the same" {
  var meter = full_meter("answer=48ms")
  expect meter.poll(0, 50, 1500us, answer: 48ms) == 74ms
  expect meter.poll(0, 20, 74ms) == 84_500us
  expect meter.poll(0, 30, 84_500us) == 100ms
}

test "after a very late start, a slow device doesn't take the time of the others' bytes" {
  var meter = full_meter("answer=48ms")
  expect meter.poll(0, 50, 30ms, answer: 48ms) == 75ms
}
