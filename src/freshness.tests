test "a device that never answers is flagged once, just after its deadline" {
  var device = Freshness.new(100ms)
  expect not device.check(100ms)
  expect device.check(100ms + 1us)
  expect not device.check(1h) and device.is_stale
}

test "the deadline counts from when the sample was asked for" {
  var device = Freshness.new(100ms)
  expect not device.record(50ms, 60ms)
  expect not device.check(150ms)
  expect device.check(151ms)
}

test "a fresh sample clears the flag, and one that was held up doesn't" {
  var device = Freshness.new(100ms)
  expect device.check(1s)
  expect not device.record(1s, 1101ms) and device.is_stale
  expect device.record(2s, 2100ms) and not device.is_stale
}
