import sim
import system { FakeLog }
import ./bench { Answer, Bench, FakeLine, Silence, Wire }
import ./planner
import ./rig { Event, State }
import ./slot_table { Table }

// Every slot is full, and a byte takes 0.5 ms.
const full_bus = """
  slot 100ms
  budget 100
  baud 20000
  device a address=1 period=100ms reply=10 deadline=200ms
  device b address=2 period=100ms reply=20 deadline=250ms
  device c address=3 period=200ms reply=40 deadline=300ms
  device d address=4 period=1s    reply=40 deadline=300ms
  """

with Log = FakeLog.new()

data Outcome { events: List<Event>, answers: List<Answer> }

fn is_within_budget(given: Table) -> Bool {
  Bench.fullest_slot() <= given.bus.budget and Rig.slot_load() <= given.bus.budget
}

// The ages come from the wire's own account of the replies that it has delivered.
fn is_on_time(given: Table, silences: [Silence]) -> Bool {
  now = Rig.now().elapsed
  answers = Bench.answers()
  for index, device in given.devices {
    newest = answers.last_where(a => a.address == device.address and a.arrives_at <= now)
    age = now - (newest?.asked_at else 0s)
    state = Rig.freshness(index)
    always_answers = silences.all(silence => silence.address != device.address)
    if always_answers and (now - state.newest > device.deadline or state.is_stale) { return false }
    if age > device.deadline + given.bus.slot and not state.is_stale { return false }
  }

  true
}

// Polls on a machine that keeps time, and checks the rules after every step.
fn poll_for(
  time: Duration,
  given: Table,
  silences: [Silence],
  turnaround: Duration = 0s,
) -> Outcome {
  sim.set_max_delay(0ms)
  planned = planner.make_plan(given)
  start = Clock.monotonic()
  with Rig = State.new(planned, start),
      Bench = Wire.new(given, start, silences, turnaround),
      Line = FakeLine {} {
    always(
      () => is_within_budget(given) and Bench.collisions() == 0 and is_on_time(given, silences),
      () => tasks.limit_waits(time, () => run(planned)),
    )
    Outcome { events: Rig.take_events(), answers: Bench.answers() }
  }
}

// A device's events, with a dot for each sample.
fn Outcome.story(self, device: Str) -> Text {
  marks = @events.filter(event => event.device == device).map(event => match event.what {
    :sample(_) => "."
    :stale => "S"
    :recovered => "R"
  })

  marks.join("")
}

test "a device that goes silent is flagged, and cleared when it answers again" {
  silences = [Silence { address: 1, from: 300ms, until: 800ms }]
  outcome = poll_for(999ms, slot_table.parse(full_bus), silences)
  expect outcome.story("a") == "...S.R."
  expect outcome.story("b") == ".........."
  expect outcome.story("c") == "....." and outcome.story("d") == "....."
  expect Log.lines.has(`debug: poll device="b" slot=0 slot_bytes=50`)
  expect Log.lines.filter(line => not line.starts_with("debug")) == [
    `warn: timeout device="a" slot=3 slot_bytes=20`,
    `error: stale device="a" deadline=200ms`,
    `info: recovered device="a"`,
  ]
}
