// Prints a plan for people to read.
import io
import unicode
import ./frame
import ./plan { Plan }

pub fn print(planned: Plan, add: fn([u8]) fails io.Error) {
  add(device_table(planned))
  add("\n")

  // The slots are printed as they're worked out, since there may be a great many.
  budget = planned.bus.budget
  slot_width = max("slot".size, "{planned.cycle - 1}".size)
  bytes_width = max("bytes".size, "{budget}".size)
  add("{"slot".pad_start(slot_width)}  {"bytes".pad_start(bytes_width)}  load  devices\n")
  var peak = 0, least_time = forever
  for slot in 0..planned.cycle {
    load = planned.load(slot)
    bytes = load.bytes
    peak = max(peak, bytes)
    if load.polls > 0 {
      least_time = min(least_time, load.time_to_answer(planned.bus, planned.bus.slot))
    }

    var line = "{slot}".pad_start(slot_width) + "{bytes}".pad_start(bytes_width + 2)
    line += "{(bytes * 100).ceil_div(budget)}%".pad_start(6)
    if bytes > 0 { line += " " }
    for entry in planned.entries {
      if entry.is_due(slot) { line.add(" {entry.device.name}") }
    }

    add(line + "\n")
  }

  add("\nThe plan repeats every {planned.cycle.with_noun("slot", "slots")} of {planned.bus.slot}. ")
  add("The fullest has {peak} of {budget} bytes.\n")
  add("Each device has {least_time.round_down(1ms)} to answer.\n")
}

fn device_table(planned: Plan) -> Text {
  var rows: List<List<Text>> = [["device", "bytes", "period", "deadline", "polled every"]]
  for entry in planned.entries {
    device = entry.device
    rows.push([
      device.name,
      "{frame.poll_bytes(device)}",
      "{device.period}",
      "{device.deadline}",
      "{planned.bus.slot * entry.gap}",
    ])
  }

  unicode.format_table(rows, [:left, :right, :right, :right, :right])
}
