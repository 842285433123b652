// Measures how long each device takes to answer, one exchange at a time.
import ./bus_line { exchange }
import ./finding { Finding, request_count }
import ./frame { Poll }
import ./plan { Plan }
import ./slot_table { Bus, Device }
import ./stop { Stopped }

// How long a reply is waited for besides its bytes' time, unless its device is given longer.
const usual_wait = 1s

// An exchange's bytes, all of which had crossed by `ended`.
data Traffic { bytes: u32, ended: MonotonicTime }

// Hands each device's finding to `report`, and returns whether all are ok. Returns false at a
// stop, and may fail with a LineFailure.
pub fn run<E>(planned: Plan, report: fn(Finding) fails E) -> Bool {
  // The devices are measured in the table's order, each against its own given time.
  claim before measure(bus, device, given, _) {
    i = measure.calls.size
    bus == planned.bus
      and i < planned.entries.size
      and device == planned.entries[i].device
      and any Plan.given_times(of) returned times {
        of == planned and i < times.size and given == times[i]
      }
  }

  claim if succeeds and result {
    measure.calls.size == planned.entries.size
      and measure never failed
      and every measure returned found { found.verdict() is :ok }
  }

  // There's no way round the claims on these functions.
  claim never uses ask except [measure]
  claim never uses bus_line.Line.send except [ask]

  given_times = planned.given_times()
  var past = List<Traffic>(), are_all_ok = true
  for i, entry in planned.entries {
    found = measure(planned.bus, entry.device, given_times[i], edit past) catch Stopped(_) {
      return false
    }

    report(found)
    if found.verdict() is not :ok { are_all_ok = false }
  }

  are_all_ok
}

fn measure(bus: Bus, device: Device, given: Duration, edit past: List<Traffic>) -> Finding {
  require given >= 1ms

  // The device is asked five times, and each request has a number of its own.
  claim before ask(on_bus, asked, sequence, wait, _) {
    on_bus == bus and asked == device and sequence == ask.calls.size and wait == max(1s, given)
  }

  claim if succeeds {
    ask.calls.size == 5 and result.name == device.name and result.given == given
  }

  // Every answer's time is in the finding, which only has five if no request was missed.
  claim if succeeds {
    every ask returned answer {
      if answer is some(time) { result.times.has(time) } else { result.times.size < 5 }
    }
  }

  var times = List<Duration>()
  for number in 0..request_count {
    if ask(bus, device, u8(number), max(usual_wait, given), edit past) is some(time) {
      times.push(time)
    }
  }

  Finding { name: device.name, given, times }
}

// Whether the budget has room for the bytes, beside those of every exchange that ended less than a
// slot before `now`. If each exchange has that room, no stretch as long as a slot is over it.
spec fn has_room(bus: Bus, past: [Traffic], bytes: Int, now: MonotonicTime) -> Bool {
  bytes + past.sum(one => if now - one.ended < bus.slot { Int(one.bytes) } else { 0 }) <= bus.budget
}

// Returns the time from the request to the end of its reply, less their bytes' time, or none if
// there was no reply.
fn ask(
  bus: Bus,
  device: Device,
  sequence: u8,
  wait: Duration,
  edit past: List<Traffic>,
) -> Duration? {
  // There's one exchange, which waits until the clock shows that the budget has room for it.
  claim before exchange(sent, _, _) {
    sent == Poll { address: device.address, sequence, reply_size: device.reply_size }
      and exchange never called
      and any Clock.monotonic returned now { has_room(bus, old past, device.reply_size + 10, now) }
  }

  // It's charged in full once it has ended, and only has a time if it was answered.
  claim if succeeds {
    last Clock.monotonic returned ended
      and past == old past + [Traffic { bytes: u32(device.reply_size + 10), ended }]
  }

  claim if succeeds {
    any exchange returned reply { (reply is none) == (result is none) }
  }

  poll = Poll { address: device.address, sequence, reply_size: device.reply_size }
  bytes = frame.poll_bytes(device)
  wait_for_room(bus, past, bytes)

  // The clock is read outside the exchange, so a late machine can't make a device look quicker.
  asked = Clock.monotonic()
  reply = exchange(poll, bus.wire_time(bytes) + wait, () => Clock.monotonic() - asked)
  ended = Clock.monotonic()
  past.push(Traffic { bytes, ended })

  // A stop may have cut the wait short, so this says nothing about the device.
  stop.check()
  if reply is none { none } else { ended - asked - bus.wire_time(bytes) }
}

fn wait_for_room(bus: Bus, past: [Traffic], bytes: u32) {
  claim if succeeds {
    any Clock.monotonic returned now { has_room(bus, past, bytes, now) }
  }

  loop {
    stop.check()
    now = Clock.monotonic()
    recent = past.filter(one => now - one.ended < bus.slot)
    if Int(bytes) + recent.sum(one => Int(one.bytes)) <= bus.budget { return }
    oldest = recent.first() else panic("no poll of a plan is over the budget")
    _ = Timer.sleep(bus.slot - (now - oldest.ended))
  }
}
