// Prints a plan for people to read.
import io
import unicode
import ./frame
import ./plan { Plan }

pub fn print(planned: Plan, add: fn([u8]) fails io.Error) {
  given_times = planned.given_times().map(time => time.round_down(1ms))
  add(device_table(planned, given_times))
  add("\n")

  // The slots are printed as they're worked out, since there may be a great many.
  budget = planned.bus.budget
  slot_width = max("slot".size, "{planned.cycle - 1}".size)
  bytes_width = max("bytes".size, "{budget}".size)
  add("{"slot".pad_start(slot_width)}  {"bytes".pad_start(bytes_width)}  load  devices\n")
  var peak = 0
  for slot in 0..planned.cycle {
    bytes = planned.load(slot).bytes
    peak = max(peak, bytes)

    var line = "{slot}".pad_start(slot_width) + "{bytes}".pad_start(bytes_width + 2)
    line += "{(bytes * 100).ceil_div(budget)}%".pad_start(6)
    if bytes > 0 { line += " " }
    for entry in planned.entries {
      if entry.is_due(slot) { line.add(" {entry.device.name}") }
    }

    add(line + "\n")
  }

  add("\nThe plan repeats every {planned.cycle.with_noun("slot", "slots")} of {planned.bus.slot}. ")
  add("The fullest has {peak} of {budget} bytes.\n")
  if not planned.sets_answer_times and given_times.min() is some(least) {
    add("Each device has {least} to answer.\n")
  }
}

fn device_table(planned: Plan, given_times: [Duration]) -> Text {
  var rows: List<List<Text>> = [
    ["device", "bytes", "period", "deadline", "polled every", "answer", "given"],
  ]
  for i, entry in planned.entries {
    device = entry.device
    rows.push([
      device.name,
      "{frame.poll_bytes(device)}",
      "{device.period}",
      "{device.deadline}",
      "{planned.bus.slot * entry.gap}",
      "{device.answer}",
      "{given_times[i]}",
    ])
  }

  if not planned.sets_answer_times {
    for edit row in rows { row.truncate(row.size - 2) }
  }

  unicode.format_table(rows, [:left, :right, :right, :right, :right, :right, :right])
}
