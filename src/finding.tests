// The line for a device that's given 3.9 ms, and answered that many times in 1 ms and once more.
fn line_for(quick_answers: Int, other: Duration) -> Text {
  Finding { name: "a", given: 3900us, times: [other] + List.filled(quick_answers, 1ms) }.line()
}

test line_for {
  4, 2ms      => "a: 5 of 5 answered, slowest 2ms, given 3ms: ok"
  4, 3ms      => "a: 5 of 5 answered, slowest 3ms, given 3ms: ok"
  4, 3001us   => "a: 5 of 5 answered, slowest 4ms, given 3ms: too slow"
  4, 10_100us => "a: 5 of 5 answered, slowest 11ms, given 3ms: too slow"
  3, 2ms      => "a: 4 of 5 answered, slowest 2ms, given 3ms: unreliable"
  0, 1s       => "a: 1 of 5 answered, slowest 1s, given 3ms: too slow"
}

test "an answer that took no more than its bytes' time counts as 1 ms" {
  expect line_for(0, each(0s, -7ms)) == "a: 1 of 5 answered, slowest 1ms, given 3ms: unreliable"
}

test "a silent device has no times" {
  expect Finding { name: "oven", given: 3ms, times: [] }.line() == "oven: 0 of 5 answered: silent"
}
