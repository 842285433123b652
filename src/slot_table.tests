const settings = "slot 20ms\nbudget 100\nbaud 115200\n"
const oven = "device oven address=1 period=100ms reply=4 deadline=250ms\n"

// Returns the mistake's line, or 0 if it has none, and its message.
fn mistake_in(text: Str) -> Text {
  _ = parse(text) catch e { return "{e.line else 0}: {e.message}" }
  "no mistake"
}

test "lines and fields can come in any order, among comments and blank lines" {
  text = "\u{feff}# Rig 2\r\n\r\ndevice öl\tdeadline=1.5s reply=8 period=1s address=255  # oil\r\n"
  expect parse(text + settings + oven) == Table {
    bus: Bus { slot: 20ms, budget: 100, baud: 115_200 },
    devices: [
      Device { name: "öl", address: 255, period: 1s, reply_size: 8, deadline: 1500ms },
      Device { name: "oven", address: 1, period: 100ms, reply_size: 4, deadline: 250ms },
    ],
  }
}

test mistake_in {
  ""                                => "0: there's no slot line"
  "slot 20ms\nbaud 9600"            => "0: there's no budget line"
  settings                          => "0: there's no device line"
  settings + "slot 10ms"            => "4: slot is given twice"
  settings + "devise a"             => "4: expected slot, budget, baud, answer or device, but found devise"
  "slot 20 ms\nbudget 1\nbaud 9600" => "1: slot takes one value"
  "slot 999us\nbudget 1\nbaud 9600" => "1: slot must be from 1ms to 1h"
  "slot 20ms\nbudget 0\nbaud 9600"  => "2: budget must be a whole number from 1 to a billion"
}

test "the budget has to fit the line's speed" {
  expect mistake_in("slot 20ms\nbudget 19\nbaud 10000\n" + oven) == "no mistake"
  expect mistake_in("slot 20ms\nbudget 20\nbaud 10000\n" + oven)
    == "2: 20 bytes take 20ms at 10000 baud, which must be less than a slot (20ms)"
}

// Returns the mistake in a table whose second device is the oven with one change.
fn mistake_after(from: Str, to: Str) -> Text {
  first = "device fan address=2 period=1s reply=1 deadline=2s\n"
  mistake_in(settings + first + oven.replace(from, to))
}

test mistake_after {
  "oven", "fan"                => "5: fan is listed twice"
  "oven", ""                   => "5: a device needs a name"
  "oven", "a\u{1b}b"           => "5: a device's name can't have control characters"
  "address=1", "address=2"     => "5: address 2 already belongs to fan"
  "address=1", "address=256"   => "5: address must be from 0 to 255"
  "address=1", "address 1"     => "5: expected KEY=VALUE, but found address"
  "address=1", ""              => "5: oven has no address"
  "reply=4", "size=4"          => "5: expected address, period, reply, deadline or answer, but found size"
  "reply=4", "reply=4 reply=5" => "5: reply is given twice"
  "reply=4", "reply=-4"        => "5: reply must be a whole number from 1 to a billion"
  "100ms", "100"               => "5: period must be a time such as 250ms, above zero and at most a year"
  "100ms", "19ms"              => "5: the period must be at least one slot (20ms), and the deadline two"
  "100ms", "20ms"              => "no mistake"
  "250ms", "39ms"              => "5: the period must be at least one slot (20ms), and the deadline two"
  "250ms", "40ms"              => "no mistake"
}

// Returns the answer times of the oven, whose line ends with `field`, and of a fan that has none.
fn answer_times(line: Str, field: Str) -> (List<Duration>, Bool) {
  fan = "device fan address=2 period=1s reply=1 deadline=2s\n"
  given = parse("{settings}{oven.trim()} {field}\n{fan}{line}")
  (given.devices.map(device => device.answer), given.sets_answer_times)
}

test answer_times {
  "", ""                        => ([1ms, 1ms], false)
  "", "answer=10ms"             => ([10ms, 1ms], true)
  "", "answer=1ms"              => ([1ms, 1ms], true)
  "answer 1ms", ""              => ([1ms, 1ms], true)
  "answer 5ms", "answer=2000us" => ([2ms, 5ms], true)
  "answer 1h", "answer=1.001s"  => ([1001ms, 1h], true)
}

test "an answer time is whole milliseconds, from 1 ms to an hour" {
  value = each("2500us", "1.5ms", "1.0001ms", "0ms", "-1ms", "3600001ms", "2y", "10", "slow")
  message = "answer must be whole milliseconds, from 1ms to 1h"
  expect mistake_after("reply=4", "reply=4 answer={value}") == "5: {message}"
  expect mistake_in("{settings}answer {value}\n{oven}") == "4: {message}"
}

test "an answer time is given once, and has one value" {
  expect mistake_after("reply=4", "reply=4 answer=2ms answer=2ms") == "5: answer is given twice"
  expect mistake_in("{settings}answer 2ms\n{oven}answer 2ms") == "6: answer is given twice"
  expect mistake_in("{settings}answer {each("", "2 ms")}\n{oven}") == "4: answer takes one value"
}
