// The bus, and one exchange of a request and its reply on it.
import tasks
import ./frame { Poll }
import ./stop

// The serial line. `read` gives all the input that has come, and only `wait_for_input` waits.
pub port Line {
  send(bytes: [u8]) -> sent | stuck | closed
  read() -> ok(List<u8>) | closed
  wait_for_input() within forever -> ready
}

pub table LineFailure | message: Str {
  stuck               | "the bus isn't taking requests"
  closed              | "the bus was disconnected"
}

// A request can't be taken back, so a stop lets its turn go on, but for no longer than this.
const stop_wait = 5s

// Sends the request, and returns the reply's data if it comes before `clock` passes `end`. After
// a stop, it fails with `stop.Stopped` instead.
pub fn exchange(poll: Poll, end: Duration, clock: fn() -> Duration) -> List<u8>? {
  // The reply is awaited only once the request has gone.
  claim before await_reply(awaited, _, _) { awaited == poll and Line.send returned :sent }
  claim before Line.send(_) { Line.read called }
  claim if succeeds { await_reply returned result }

  // The request only goes if no stop had come once the line was read.
  claim before Line.send(_) { last stop.check_before_request returned _ }
  claim before stop.check_before_request() { Line.read called }

  // What's already waiting can't be the reply, though it may look like it: every run numbers its
  // polls from 0, so an earlier run's late reply can have this poll's number.
  if Line.read() is :closed { fail LineFailure.closed }
  stop.check_before_request()

  match Line.send(poll.request()) {
    :sent => {}
    :stuck => fail LineFailure.stuck
    :closed => fail LineFailure.closed
  }

  await_reply(poll, end, clock)
}

// All that these reads have given, in order.
spec fn heard(reads: [CallOf<Line.read>]) -> [u8] {
  last = reads.last() else return []
  heard(reads[..reads.size - 1]) + if last.result is some(:ok(bytes)) { bytes } else { [] }
}

fn await_reply(poll: Poll, end: Duration, clock: fn() -> Duration) -> List<u8>? {
  // What it returns was found among the bytes that it read itself, and nothing found is dropped.
  claim before Poll.find_reply(sought, bytes) {
    sought == poll and heard(Line.read.calls).ends_with(bytes)
  }

  claim if succeeds { last Poll.find_reply returned result }

  var received = List<u8>(), limit = end
  loop {
    invariant heard(Line.read.calls).ends_with(received)

    // The time is read first, so that a reply that came while this program was held up still
    // counts.
    now = clock()
    :ok(bytes) = Line.read() else fail LineFailure.closed
    received.append(bytes)
    if poll.find_reply(received) is some(reading) { return reading }
    if now >= limit { return none }
    poll.drop_searched(edit received)
    if stop.is_under_way() {
      limit = min(limit, now + stop_wait)
      tasks.uncanceled(forever, () => wait_for_input(limit - now))
    } else {
      wait_for_input(limit - now)
    }
  }
}

// It may return early, with no input.
fn wait_for_input(time: Duration) {
  _ = tasks.race(() => Line.wait_for_input(), () => sleep_most_of(time))
}

// Linux may overshoot by a thousandth of a wait, which for a long one is more than the next poll
// has to answer. So this wakes a little early, and its caller waits again for the rest.
pub fn sleep_most_of(time: Duration) { _ = Timer.sleep(time - time / 100) }
