// Sets up a plan, a rig and a bench, and runs the poller on them.
import sim
import system { FakeLog }
import tasks
import ./bench { Bench, FakeLine, FineTime, LinuxTimer, Silence, Wire, slowdown }
import ./bus_line { Line }
import ./outcome { Outcome }
import ./plan { Plan }
import ./planner
import ./poller
import ./retries { Retries }
import ./rig { Rig, State }
import ./slot_table { Table }

with Log = FakeLog.new()

pub data Trial {
  given: Table,
  retry: Bool = false,
  silences: List<Silence> = [],
  turnaround: Duration = 0s,                // how long a device takes to answer
  own_turnarounds: List<Duration> = [],     // the same for each device, in the table's order
  damaged: List<(u8, u8)> = [],             // the address and the number of each damaged reply
  left_over: List<u8> = [],                 // bytes that are waiting on the line at the start
  stalls: List<(Duration, Duration)> = [],  // when the machine is held up, and for how long
  may_wake_late: Bool = false,              // whether a simulation may resume tasks late
}

// What's checked after every step.
pub type Scrutiny =
  | nothing
  | wire           // No slot is over its budget, and nothing is talked over.
  | wire_and_ages  // Samples also stay fresh, and flags come in time, despite Linux's late timer.

// Polls until a stop at that time.
pub fn Trial.poll(self, time: Duration, checking: Scrutiny = :nothing) -> Outcome {
  if not @may_wake_late { sim.set_max_delay(0ms) }
  planned = planner.make_plan(@given)
  start = Clock.monotonic()
  with Rig = State.new(planned, start, if @retry { Retries.new(planned) } else { none }),
      Bench = Wire.new(@given, start, @silences, @turnaround),
      Line = FakeLine {} {
    for i, own in @own_turnarounds { Bench.set_turnaround(@given.devices[i].address, own) }
    for (address, sequence) in @damaged { Bench.damage(address, sequence) }
    if not @left_over.is_empty() { Bench.leave_input(@left_over) }
    match checking {
      :nothing => @run(planned, time)
      :wire => always(() => @is_wire_sound(), () => @run(planned, time))
      :wire_and_ages => always(
        () => @is_wire_sound() and @is_on_time(),
        () => with Timer = LinuxTimer {} { @run(planned, time) },
      )
    }

    Outcome.collect(@given, planned)
  }
}

// Polls on a machine that keeps time, and checks every rule that holds there.
pub fn Trial.poll_on_time(self, time: Duration) -> Outcome {
  began = Clock.now()
  outcome = with Clock, Timer = FineTime.new() { @poll(time * slowdown, checking: :wire_and_ages) }

  outcome.expect_planned_polls(time)
  outcome.expect_numbers_in_turn()
  expect outcome.requests.all(request => request.sent_at <= time)
  expect not Log.lines.any(line => line.contains("missed"))

  outcome.expect_true_samples()
  outcome.expect_timely_flags()
  expect outcome.events.all(event => event.at.time == began + event.at.elapsed)

  outcome.expect_lawful_retries()
  expect @retry or outcome.retries.is_empty()
  expect Log.lines.count(line => line.contains("retry")) == outcome.retries.size
  outcome
}

fn Trial.run(self, planned: Plan, time: Duration) {
  _ = tasks.all(
    () => tasks.limit_waits(time, () => poller.run(planned)),
    () => for (at, length) in @stalls.sorted() {
      _ = tasks.sleep(at - Rig.now().elapsed)
      Timer.block_core(length)
    },
  )
}

fn Trial.is_wire_sound(self) -> Bool {
  budget = @given.bus.budget
  Bench.fullest_slot() <= budget and Rig.slot_load() <= budget and Bench.collisions() == 0
}

// The ages come from the wire's own account of the replies that it has delivered.
fn Trial.is_on_time(self) -> Bool {
  now = Rig.now().elapsed
  answers = Bench.answers()
  for index, device in @given.devices {
    newest = answers.last_where(a => a.address == device.address and a.arrives_at <= now)
    age = now - (newest?.asked_at else 0s)
    state = Rig.freshness(index)
    always_answers = @silences.all(silence => silence.address != device.address)
      and @damaged.all(((address, _)) => address != device.address)
    if always_answers and (now - state.newest > device.deadline or state.is_stale) { return false }
    if age > device.deadline + @given.bus.slot and not state.is_stale { return false }
  }

  true
}
