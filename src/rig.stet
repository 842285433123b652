// The state that the polling tasks share.
import ./frame { Poll }
import ./freshness { Freshness }
import ./meter { Meter }
import ./plan { Elapsed, Plan }
import ./retries { Retries, Timeout }
import ./slot_table { Device }

pub type Happening = sample(List<u8>) | stale | recovered

// One line of the sample log.
pub data Event { at: Instant, device: Text, what: Happening }

// The same instant by both clocks. The wall clock can jump, so it's only used for timestamps.
pub data Instant { elapsed: Elapsed, time: Moment }

// The device has the bus from when it asked until `end`, and that slot pays for it.
pub data Turn { device: Int, slot: Size, asked: Instant, end: Duration, is_retry: Bool = false }

// A device is known by its position in the plan.
pub shared port Rig = State {
  now,
  next_poll,
  begin_turn,
  has_retries,
  want_retry,
  begin_retry,
  charge,
  record_sample,
  check_deadline,
  freshness,
  slot_load,
  take_events,
}

pub type State {
  start: MonotonicTime,
  meter: Meter,
  devices: List<Freshness>,
  sequences: List<u8>,  // the number of each device's next request
  retries: Retries?,    // none if the run doesn't retry
  unwritten: List<Event> = [],
  taken: ProofOnly<List<Event>> = proof_only([]),  // the events that have gone to the log
}
  // Each device is watched with its own deadline.
  claim @devices.size == @meter.planned.entries.size
  claim every i in 0..@devices.size { @devices[i].deadline == @device(i).deadline }

  // What's known of a device is what the log says under its name, and no flag there is early.
  claim if @meter.planned.has_distinct_devices() {
    every i in 0..@devices.size { agrees(@taken + @unwritten, @device(i), @devices[i]) }
  }

  // The plan is never swapped for another.
  claim every method {
    @meter.planned == (old @meter).planned and @start == old @start
  }

  // Only `next_poll` moves a device's number on.
  claim @sequences.size == @devices.size
  claim every method except [next_poll] { @sequences == old @sequences }

  // A run never starts or stops retrying, and only `want_retry` adds to the retries that it may
  // send.
  claim every method { @retries?.given_times == (old @retries)?.given_times }
  claim every method except [want_retry] {
    every timeout: Timeout { @times_wanted(timeout) <= (old self).times_wanted(timeout) }
  }

  // Retries leave room for a planned poll until it has asked for its turn.
  claim every method except [begin_turn] { @retries?.latest_slots == (old @retries)?.latest_slots }

  // No event is dropped or rewritten.
  claim every method { extends(@taken + @unwritten, old @taken + old @unwritten) }

// The claims look a device up for themselves, so that they check `Meter.device` too.
spec fn State.device(self, index: Int) -> Device { @meter.planned.entries[index].device }

spec fn State.times_wanted(self, timeout: Timeout) -> Int {
  if @retries is some(retries) { retries.times_wanted(timeout) } else { 0 }
}

spec fn extends(log: [Event], earlier: [Event]) -> Bool {
  earlier.size <= log.size and log[..earlier.size] == earlier
}

spec fn agrees(log: [Event], device: Device, known: Freshness) -> Bool {
  known.newest == newest_sample(log, device)
    and known.is_stale == is_flagged(log, device)
    and has_no_early_flag(log, device)
}

// When the device's last sample in the log was asked for, or the start if it has none.
spec fn newest_sample(log: [Event], device: Device) -> Elapsed {
  last = log.last() else return 0s
  if last.device == device.name and last.what is :sample(_) { return last.at.elapsed }
  newest_sample(log[..log.size - 1], device)
}

// Whether the log has a flag for the device, with no recovery after it.
spec fn is_flagged(log: [Event], device: Device) -> Bool {
  last = log.last() else return false
  if last.device == device.name and last.what is not :sample(_) { return last.what is :stale }
  is_flagged(log[..log.size - 1], device)
}

// Whether each of the device's flags comes more than its deadline after the sample before it.
spec fn has_no_early_flag(log: [Event], device: Device) -> Bool {
  last = log.last() else return true
  earlier = log[..log.size - 1]
  is_early = last.device == device.name
    and last.what is :stale
    and last.at.elapsed - newest_sample(earlier, device) <= device.deadline
  not is_early and has_no_early_flag(earlier, device)
}

// Slot 0 begins at `start`.
pub fn State.new(planned: Plan, start: MonotonicTime, take retries: Retries? = none) -> State {
  claim result.meter.planned == planned and result.start == start and result.retries == old retries
  claim every sequence in result.sequences { sequence == 0 }

  devices = planned.entries.map(entry => Freshness.new(entry.device.deadline))
  State {
    start,
    meter: Meter.new(planned),
    devices,
    sequences: List.filled(devices.size, u8(0)),
    retries,
  }
}

fn State.now(self) -> Instant {
  claim any Clock.monotonic returned time { result.elapsed == time - @start }
  claim Clock.now returned result.time

  Instant { elapsed: Clock.monotonic() - @start, time: Clock.now() }
}

fn State.next_poll(edit self, device: Int) -> Poll {
  // A poll goes to the device's own address, and expects its own size of reply.
  claim result.address == @device(device).address
    and result.reply_size == @device(device).reply_size

  // Its polls are numbered in turn, so a late reply to one isn't taken for any of the next 255.
  claim result.sequence == (old @sequences)[device]
  claim every i in 0..@sequences.size {
    @sequences[i] == if i == device { (result.sequence + 1) % 256 } else { (old @sequences)[i] }
  }

  sequence = @sequences[device]
  @sequences[device] = sequence +% 1
  polled = @meter.device(device)
  Poll { address: polled.address, sequence, reply_size: polled.reply_size }
}

// Gives the bus to the device, and returns when its turn ends. Returns none if it's too late.
fn State.begin_turn(edit self, device: Int, slot: Size, now: Instant) -> Duration? {
  // The turn is the meter's, for that slot, with that device's own bytes and answer time. Once
  // the slot has had a retry, it's with its given time.
  claim before Meter.begin_turn(_, for_slot, bytes, answer, at) {
    for_slot == slot
      and at == now.elapsed
      and bytes == (old self).device(device).reply_size + 10
      and answer
        == if (old @retries) is some(retries) and retries.retried_in == slot {
          retries.given_times[device]
        } else {
          (old self).device(device).answer
        }
  }

  claim Meter.begin_turn returned result
  claim if @retries is some(retries) and (old @retries) is some(before) {
    every i in 0..retries.latest_slots.size {
      retries.latest_slots[i] == if i == device { some(slot) } else { before.latest_slots[i] }
    }
  }

  if edit @retries is some(retries) { retries.note_poll(device, slot) }
  bytes = frame.poll_bytes(@meter.device(device))
  @meter.begin_turn(slot, bytes, @wait_of(device, slot), now.elapsed)
}

// The wait that's set aside for the device's planned poll in that slot. A retry takes from the
// spare time, so after one, an answer time and a share of what's left might be less than the given
// time.
fn State.wait_of(self, device: Int, slot: Size) -> Duration {
  if @retries is some(retries) and retries.retried_in == slot {
    retries.given_times[device]
  } else {
    @meter.device(device).answer
  }
}

fn State.has_retries(self) -> Bool { @retries is not none }

// The device's planned poll in that slot has timed out.
fn State.want_retry(edit self, device: Int, slot: Size) {
  claim if (old @retries) is some(before) {
    @retries?.wanted == before.wanted + [Timeout { device, slot }]
  }

  if edit @retries is some(retries) { retries.want(Timeout { device, slot }) }
}

// Gives the bus to a retry, if one is wanted and there's room for it now.
fn State.begin_retry(edit self, now: Instant) -> Turn? {
  claim if @retries is none { result is none and @meter == old @meter }

  // It's for a timeout that was waiting, and uses that up. The device isn't flagged or due again.
  claim if result is some(turn) {
    turn.is_retry
      and turn.asked == now
      and any Retries.begin(_, _, _, slot, at) returned some((timeout, end)) {
        (timeout.device, slot, at, end) == (turn.device, turn.slot, now.elapsed, turn.end)
          and @times_wanted(timeout) < (old self).times_wanted(timeout)
          and timeout.is_open(@meter.planned, @devices, slot)
      }
  }

  edit retries = @retries else return none
  slot = now.elapsed / @meter.planned.bus.slot
  (timeout, end) = try retries.begin(edit @meter, @devices, slot, now.elapsed)
  Turn { device: timeout.device, slot, asked: now, end, is_retry: true }
}

fn State.charge(edit self) { @meter.charge() }

// The bytes that the latest slot has used so far.
fn State.slot_load(self) -> Int { @meter.charged + @meter.on_wire }

fn State.freshness(self, device: Int) -> Freshness { @devices[device] }

// Returns whether the device has just gone stale.
fn State.check_deadline(edit self, device: Int, now: Instant) -> Bool {
  // It flags the device if the log's newest sample of it is too old, unless it's flagged already.
  claim if @meter.planned.has_distinct_devices() {
    log = old @taken + old @unwritten
    result
      == (now.elapsed - newest_sample(log, @device(device)) > @device(device).deadline
        and not is_flagged(log, @device(device)))
  }

  claim @taken == old @taken
  claim @unwritten
    == old @unwritten
      + if result {
        [Event { at: now, device: @device(device).name, what: :stale }]
      } else {
        []
      }

  went_stale = @devices[device].check(now.elapsed)
  if went_stale {
    @unwritten.push(Event { at: now, device: @meter.device(device).name, what: :stale })
  }

  went_stale
}

// Returns whether the device has just recovered.
fn State.record_sample(
  edit self,
  device: Int,
  take reading: List<u8>,
  asked: Instant,
  now: Instant,
) -> Bool {
  // The reading is logged under the device's name, at the time that it was asked for.
  claim @taken == old @taken
  claim @unwritten
    == old @unwritten
      + [Event { at: asked, device: @device(device).name, what: :sample(old reading) }]
      + if result {
        [Event { at: now, device: @device(device).name, what: :recovered }]
      } else {
        []
      }

  // A flagged device recovers if the sample is still fresh.
  claim result
    == ((old @devices)[device].is_stale and now.elapsed - asked.elapsed <= @device(device).deadline)

  name = @meter.device(device).name
  @unwritten.push(Event { at: asked, device: name, what: :sample(reading) })
  has_recovered = @devices[device].record(asked.elapsed, now.elapsed)
  if has_recovered {
    @unwritten.push(Event { at: now, device: name, what: :recovered })
  }

  has_recovered
}

fn State.take_events(edit self) -> List<Event> {
  claim result == old @unwritten and @unwritten.is_empty() and @taken == old @taken + result

  @taken = proof_only(@taken + @unwritten)
  replace(edit @unwritten, [])
}
