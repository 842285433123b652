// The state that the polling tasks share.
import ./frame
import ./freshness { Freshness }
import ./meter { Meter }
import ./plan { Elapsed, Plan }

pub type Happening = sample(List<u8>) | stale | recovered

// One line of the sample log.
pub data Event { time: Moment, device: Text, what: Happening }

// The same instant by both clocks. The wall clock can jump, so it's only used for timestamps.
pub data Instant { elapsed: Elapsed, time: Moment }

// A device is known by its position in the plan.
pub shared port Rig = State {
  now,
  begin_turn,
  charge,
  record_sample,
  check_deadline,
  freshness,
  slot_load,
  take_events,
}

pub type State {
  start: MonotonicTime,
  meter: Meter,
  devices: List<Freshness>,
  unwritten: List<Event> = [],
}
  // The plan is never swapped for another.
  claim every method {
    @meter.planned == (old @meter).planned and @start == old @start
  }

// Slot 0 begins at `start`.
pub fn State.new(planned: Plan, start: MonotonicTime) -> State {
  claim result.meter.planned == planned and result.start == start

  devices = planned.entries.map(entry => Freshness.new(entry.device.deadline))
  State { start, meter: Meter.new(planned), devices }
}

fn State.now(self) -> Instant {
  Instant { elapsed: Clock.monotonic() - @start, time: Clock.now() }
}

// Gives the bus to the device, and returns when its turn ends. Returns none if it's too late.
fn State.begin_turn(edit self, device: Int, slot: Size, now: Instant) -> Duration? {
  // The turn is the meter's, for that slot, and is charged that device's own bytes.
  claim before Meter.begin_turn(_, for_slot, bytes, at) {
    for_slot == slot
      and at == now.elapsed
      and bytes == (old @meter).planned.entries[device].device.reply_size + 10
  }

  claim Meter.begin_turn returned result

  @meter.begin_turn(slot, frame.poll_bytes(@meter.planned.entries[device].device), now.elapsed)
}

fn State.charge(edit self) { @meter.charge() }

// The bytes that the latest slot has used so far.
fn State.slot_load(self) -> Int { @meter.charged + @meter.on_wire }

fn State.freshness(self, device: Int) -> Freshness { @devices[device] }

// Returns whether the device has just gone stale.
fn State.check_deadline(edit self, device: Int, now: Instant) -> Bool {
  went_stale = @devices[device].check(now.elapsed)
  if went_stale { @add_event(device, now, :stale) }
  went_stale
}

// Returns whether the device has just recovered.
fn State.record_sample(
  edit self,
  device: Int,
  take reading: List<u8>,
  asked: Instant,
  now: Instant,
) -> Bool {
  @add_event(device, asked, :sample(reading))
  has_recovered = @devices[device].record(asked.elapsed, now.elapsed)
  if has_recovered { @add_event(device, now, :recovered) }
  has_recovered
}

fn State.add_event(edit self, device: Int, at: Instant, take what: Happening) {
  @unwritten.push(Event { time: at.time, device: @meter.planned.entries[device].device.name, what })
}

fn State.take_events(edit self) -> List<Event> { replace(edit @unwritten, []) }
