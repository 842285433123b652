// The slot table: the bus's settings and its devices, and the text that they're read from.
import time

// These ranges are far wider than any serial bus needs. They keep the arithmetic within an Int.
pub type Count = Int where 1 <= it <= 1_000_000_000
pub type SlotLength = Duration where 1ms <= it <= 1h
pub type Interval = Duration where 0s < it <= 8760h
pub type AnswerTime = Duration where 1ms <= it <= 1h and it.micros() % 1000 == 0

// A device's answer time, if the table gives it none.
pub const default_answer: AnswerTime = 1ms

pub data Bus { slot: SlotLength, budget: Count, baud: Count }

pub data Device {
  name: Text,
  address: u8,
  period: Interval,
  reply_size: Count,
  deadline: Interval,
  answer: AnswerTime = default_answer,
}

// A table that sets no answer time has its own dry run and refusals, and is packed by bytes alone.
pub data Table { bus: Bus, devices: List<Device>, sets_answer_times: Bool = false }
  where devices.all(device => device.can_be_served(bus.slot))
    and (sets_answer_times or devices.all(device => device.answer == default_answer))

// A poll can come anywhere in its slot, so even samples from neighboring slots can be two slots
// apart.
pub fn Device.can_be_served(self, slot: SlotLength) -> Bool {
  @period >= slot and @deadline >= slot * 2
}

// How long the line takes to carry that many bytes, each with a start bit and a stop bit.
pub fn Bus.wire_time(self, bytes: u32) -> Duration {
  // It's the first whole microsecond by which all of the bits have been sent.
  claim (result.micros() - 1) * @baud < bytes * 10 * 1_000_000 <= result.micros() * @baud

  (Int(bytes) * 10 * 1_000_000).ceil_div(@baud) * 1us
}

// A mistake in the table. It has no line if it's about the table as a whole.
pub data Mistake { line: Int?, message: Text }

// The words of one line, without its comment.
type Line { number: Int, words: List<Text> }

fn Line.mistake(self, message: Str) -> Mistake { Mistake { line: @number, message } }

const line_kinds: List<Text> = ["slot", "budget", "baud", "answer", "device"]
const required_fields: List<Text> = ["address", "period", "reply", "deadline"]

// Whether a name in the log, or an address in a frame, can only mean one of the devices.
pub spec fn are_distinct(devices: [Device]) -> Bool {
  every j in 0..devices.size {
    every i in 0..j {
      devices[i].name != devices[j].name and devices[i].address != devices[j].address
    }
  }
}

pub fn parse(text: Str) -> Table {
  claim if succeeds { are_distinct(result.devices) }

  lines = split_lines(text)
  bus = parse_bus(lines)
  usual_answer = parse_usual_answer(lines)
  var devices = List<Device>(), sets_answer_times = usual_answer is not none
  for line in lines {
    if line.words[0] != "device" { continue }
    (device, has_own_answer) = parse_device(line, usual_answer else default_answer)
    if has_own_answer { sets_answer_times = true }
    if not device.can_be_served(bus.slot) {
      fail line.mistake("the period must be at least one slot ({bus.slot}), and the deadline two")
    }

    for other in devices {
      if other.name == device.name { fail line.mistake("{other.name} is listed twice") }
      if other.address == device.address {
        fail line.mistake("address {other.address} already belongs to {other.name}")
      }
    }

    devices.push(device)
  }

  if devices.is_empty() {
    fail Mistake { line: none, message: "there's no device line" }
  }

  Table { bus, devices, sets_answer_times }
}

fn split_lines(text: Str) -> List<Line> {
  var lines = List<Line>()
  for index, raw in text.trim_prefix("\u{feff}").lines() {
    line = Line { number: index + 1, words: raw.cut('#').0.words().map(word => copy word) }
    kind = line.words.first() else continue
    if not line_kinds.has(kind) {
      fail line.mistake("expected slot, budget, baud, answer or device, but found {kind}")
    }

    lines.push(line)
  }

  lines
}

fn parse_bus(lines: [Line]) -> Bus {
  slot_line = setting_line(lines, "slot")
  budget_line = setting_line(lines, "budget")
  baud_line = setting_line(lines, "baud")
  slot = SlotLength.of(slot_line.interval("slot", slot_line.words[1]))
    else fail slot_line.mistake("slot must be from 1ms to 1h")
  bus = Bus {
    slot,
    budget: budget_line.count("budget", budget_line.words[1]),
    baud: baud_line.count("baud", baud_line.words[1]),
  }

  needed = bus.wire_time(u32(bus.budget))
  if needed >= slot {
    fail budget_line.mistake(
      "{bus.budget} bytes take {needed} at {bus.baud} baud, which must be less than a slot ({slot})"
    )
  }

  bus
}

fn parse_usual_answer(lines: [Line]) -> AnswerTime? {
  line = try find_setting_line(lines, "answer")
  line.answer_time(line.words[1])
}

fn setting_line(lines: [Line], name: Str) -> Line {
  find_setting_line(lines, name) else fail Mistake { line: none, message: "there's no {name} line" }
}

// Returns the one line that gives this setting, which has exactly two words.
fn find_setting_line(lines: [Line], name: Str) -> Line? {
  found = lines.filter(line => line.words[0] == name)
  line = try found.first()
  if found.get(1) is some(repeat) { fail repeat.mistake("{name} is given twice") }
  if line.words.size != 2 { fail line.mistake("{name} takes one value") }
  line
}

// Returns the device, and whether its line sets its answer time.
fn parse_device(line: Line, usual_answer: AnswerTime) -> (Device, Bool) {
  name = line.words.get(1) else ""
  if name.is_empty() or name.has('=') { fail line.mistake("a device needs a name") }
  if name.char_list().any(c => c.is_unsafe_to_print()) {
    fail line.mistake("a device's name can't have control characters")
  }

  var fields = Map<Text, Text>()
  for word in line.words[2..] {
    (key, some(value)) =
      word.cut('=') else fail line.mistake("expected KEY=VALUE, but found {word}")
    if not required_fields.has(key) and key != "answer" {
      fail line.mistake("expected address, period, reply, deadline or answer, but found {key}")
    }

    if fields.has(key) { fail line.mistake("{key} is given twice") }
    fields[key] = value
  }

  for key in required_fields {
    if not fields.has(key) { fail line.mistake("{name} has no {key}") }
  }

  device = Device {
    name,
    address: line.address(fields["address"]),
    period: line.interval("period", fields["period"]),
    reply_size: line.count("reply", fields["reply"]),
    deadline: line.interval("deadline", fields["deadline"]),
    answer: if fields.get("answer") is some(word) { line.answer_time(word) } else { usual_answer },
  }

  (device, fields.has("answer"))
}

fn Line.address(self, word: Str) -> u8 {
  if word.parse_digits(10) is some(number) and u8.of(number) is some(address) { return address }
  fail @mistake("address must be from 0 to 255")
}

fn Line.count(self, what: Str, word: Str) -> Count {
  if word.parse_digits(10) is some(number) and Count.of(number) is some(count) { return count }
  fail @mistake("{what} must be a whole number from 1 to a billion")
}

fn Line.interval(self, what: Str, word: Str) -> Interval {
  if time.parse_duration(word) is some(length) and Interval.of(length) is some(interval) {
    return interval
  }

  fail @mistake("{what} must be a time such as 250ms, above zero and at most a year")
}

fn Line.answer_time(self, word: Str) -> AnswerTime {
  // `parse_duration` drops what's under a microsecond, so it would take 1.0001ms for 1ms.
  has_nanoseconds = (time.NanoDuration.parse(word).ns % 1000 != 0) catch _ { false }
  if not has_nanoseconds
      and time.parse_duration(word) is some(length)
      and AnswerTime.of(length) is some(answer) {
    return answer
  }

  fail @mistake("answer must be whole milliseconds, from 1ms to 1h")
}
