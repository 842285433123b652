// A slow model of the time that a plan gives its devices, which shares no code with the plan's.
import ./plan { Entry, Plan }

// The least of any slot's length, less the time of its bytes, for each of its polls.
pub fn time_to_answer(planned: Plan) -> Duration {
  var least = forever
  for slot in 0..planned.cycle {
    due = planned.entries.filter(entry => slot % entry.gap == entry.first)
    if due.is_empty() { continue }
    bits = 10 * due.sum(entry => entry.device.reply_size + 10)
    least =
      min(least, (planned.bus.slot * planned.bus.baud - 1s * bits) / planned.bus.baud / due.size)
  }

  least
}

// As README.md defines it: the answer time and an equal share of the spare, in the tightest slot.
pub fn given_time(planned: Plan, own: Entry) -> Duration {
  var least = forever
  for slot in own.first..planned.cycle by own.gap {
    due = planned.entries.filter(entry => slot % entry.gap == entry.first)
    bits = 10 * due.sum(entry => entry.device.reply_size + 10)
    answers = 1ms * due.sum(entry => entry.device.answer.ms())
    spare = ((planned.bus.slot - answers) * planned.bus.baud - 1s * bits) / planned.bus.baud
    least = min(least, own.device.answer + spare / due.size)
  }

  least
}
