// The planned polls that have timed out, and whose devices are still to be asked once more.
import ./frame
import ./freshness { Freshness }
import ./meter { Meter }
import ./plan { Elapsed, Plan }

// The device's planned poll in that slot timed out.
pub data Timeout { device: Int, slot: Size }

pub type Retries {
  pub readonly given_times: List<Duration>,
  pub readonly wanted: List<Timeout> = [],  // the oldest is first
  pub readonly latest_slots: List<Size?>,   // where each device last asked for a planned turn
  pub readonly retried_in: Size? = none,    // the latest retry's slot
}
  claim @latest_slots.size == @given_times.size

// For a large plan this takes a while, so it's best made before the run's clock starts.
pub fn Retries.new(planned: Plan) -> Retries {
  claim any Plan.given_times(of) returned times { of == planned and result.given_times == times }
  claim result.wanted.is_empty() and result.retried_in is none

  given_times = planned.given_times()
  Retries { given_times, latest_slots: List<Size?>.filled(given_times.size, none) }
}

pub fn Retries.want(edit self, timeout: Timeout) { @wanted.push(timeout) }

// Notes that the device's planned poll is asking for its turn. Returns its given time if the slot
// has had a retry, since an equal share of what that left might come to less.
pub fn Retries.note_poll(edit self, device: Int, slot: Size) -> Duration? {
  @latest_slots[device] = slot
  if @retried_in == slot { @given_times[device] } else { none }
}

// Whether the retry may be sent in that slot: its device isn't flagged, and isn't due again yet.
pub spec fn Timeout.is_open(self, planned: Plan, devices: [Freshness], slot: Int) -> Bool {
  slot < @slot + planned.entries[@device].gap and not devices[@device].is_stale
}

// Gives the bus to the oldest retry that the slot has room for, and returns it with its turn's end.
pub fn Retries.begin(
  edit self,
  edit meter: Meter,
  devices: [Freshness],
  slot: Size,
  now: Elapsed,
) -> (Timeout, Duration)? {
  @wanted.retain(timeout => {
    slot < timeout.slot + meter.planned.entries[timeout.device].gap
      and not devices[timeout.device].is_stale
  })

  if @wanted.is_empty() { return none }
  owed = @owed_in(meter.planned, slot)
  for i in 0..@wanted.size {
    index = @wanted[i].device
    bytes = frame.poll_bytes(meter.planned.entries[index].device)
    answer = meter.planned.entries[index].device.answer
    end = meter.begin_retry(slot, bytes, answer, @given_times[index], owed, now) else continue
    @retried_in = slot
    return (@wanted.remove(i), end)
  }

  none
}

// The given times of the slot's planned polls that haven't asked for a turn yet, in microseconds.
fn Retries.owed_in(self, planned: Plan, slot: Size) -> Size {
  var owed: Size = 0
  for i, entry in planned.entries {
    if entry.is_due(slot) and @latest_slots[i] != slot { owed += @given_times[i].micros() }
  }

  owed
}
