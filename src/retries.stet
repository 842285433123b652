// The planned polls that have timed out, and whose devices are still to be asked once more.
import ./frame
import ./freshness { Freshness }
import ./meter { Meter }
import ./plan { Elapsed, Entry, Plan }

// The device's planned poll in that slot timed out.
pub data Timeout { device: Int, slot: Size }

pub type Retries {
  pub readonly given_times: List<Duration>,
  pub readonly wanted: List<Timeout> = [],  // the oldest is first
  pub readonly latest_slots: List<Size?>,   // where each device last asked for a planned turn
  pub readonly retried_in: Size? = none,    // the latest retry's slot
}
  claim @latest_slots.size == @given_times.size

// For a large plan this takes a while, so it's best made before the run's clock starts.
pub fn Retries.new(planned: Plan) -> Retries {
  claim any Plan.given_times(of) returned times { of == planned and result.given_times == times }
  claim result.wanted.is_empty() and result.retried_in is none

  given_times = planned.given_times()
  Retries { given_times, latest_slots: List<Size?>.filled(given_times.size, none) }
}

pub fn Retries.want(edit self, timeout: Timeout) {
  claim identical(self, Retries { ..old self, wanted: old @wanted + [timeout] })

  @wanted.push(timeout)
}

// Notes that the device's planned poll is asking for its turn, so retries needn't leave it room.
pub fn Retries.note_poll(edit self, device: Int, slot: Size) {
  claim identical(self, Retries { ..old self, latest_slots: @latest_slots })
  claim every i in 0..@latest_slots.size {
    @latest_slots[i] == if i == device { some(slot) } else { (old @latest_slots)[i] }
  }

  @latest_slots[device] = slot
}

// Whether the retry may be sent in that slot: its device isn't flagged, and isn't due again yet.
pub spec fn Timeout.is_open(self, planned: Plan, devices: [Freshness], slot: Int) -> Bool {
  slot < @slot + planned.entries[@device].gap and not devices[@device].is_stale
}

pub spec fn Retries.times_wanted(self, timeout: Timeout) -> Int {
  @wanted.count(one => one == timeout)
}

// The given times of the slot's planned polls that haven't asked for a turn yet, in microseconds.
spec fn Retries.given_to_waiting(self, entries: [Entry], slot: Int) -> Int {
  range_list(0, entries.size).sum(i => {
    has_asked = @latest_slots.get(i) is some(some(latest)) and latest == slot
    is_waiting = slot % entries[i].gap == entries[i].first and not has_asked
    if is_waiting { (@given_times.get(i) else 0s).micros() } else { 0 }
  })
}

// Gives the bus to the oldest retry that the slot has room for, and returns it with its turn's end.
pub fn Retries.begin(
  edit self,
  edit meter: Meter,
  devices: [Freshness],
  slot: Size,
  now: Elapsed,
) -> (Timeout, Duration)? {
  // Only a poll that timed out is retried, and that uses its timeout up.
  claim if result is some((timeout, _)) {
    (old @wanted).has(timeout)
      and @times_wanted(timeout) < (old self).times_wanted(timeout)
      and timeout.is_open(meter.planned, devices, slot)
  }

  claim every timeout: Timeout { @times_wanted(timeout) <= (old self).times_wanted(timeout) }

  // The turn is the meter's, with that device's own bytes and times, beside all that's still owed.
  claim if result is some((timeout, end)) {
    device = meter.planned.entries[timeout.device].device
    @retried_in == slot
      and any Meter.begin_retry(_, for_slot, bytes, answer, given, owed, at) returned some(until) {
        (for_slot, at, until) == (slot, now, end)
          and bytes == device.reply_size + 10
          and answer == device.answer
          and given == @given_times[timeout.device]
          and owed == @given_to_waiting(meter.planned.entries, slot)
      }
  } else {
    @retried_in == old @retried_in and Meter.begin_retry never returned some(_)
  }

  claim meter.planned == (old meter).planned
  claim @given_times == old @given_times and @latest_slots == old @latest_slots

  @wanted.retain(timeout => {
    slot < timeout.slot + meter.planned.entries[timeout.device].gap
      and not devices[timeout.device].is_stale
  })

  if @wanted.is_empty() { return none }
  owed = @owed_in(meter.planned, slot)
  for i in 0..@wanted.size {
    index = @wanted[i].device
    (bytes, answer) = (frame.poll_bytes(meter.device(index)), meter.device(index).answer)
    end = meter.begin_retry(slot, bytes, answer, @given_times[index], owed, now) else continue
    @retried_in = slot
    return (@wanted.remove(i), end)
  }

  none
}

fn Retries.owed_in(self, planned: Plan, slot: Size) -> Size {
  require planned.entries.size == @given_times.size

  claim result == @given_to_waiting(planned.entries, slot)

  var owed: Size = 0
  for i, entry in planned.entries {
    if entry.is_due(slot) and @latest_slots[i] != slot { owed += @given_times[i].micros() }
  }

  owed
}
