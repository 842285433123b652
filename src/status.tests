import system { FakeStdout }

with Stdout, Console = FakeStdout.new(),
  Unprinted = Backlog.new(capacity: 2),
  Log = JsonLines { min_level: :info }

// The printed records, without their times.
fn printed() -> List<Text> {
  Stdout.out.utf8_lossy().lines().map(line => copy (line.cut(',').1 else ""))
}

test "records are printed as they come, and the last even if the work fails" {
  expect print_during(() => {
    logging.debug("poll")
    logging.warn("timeout", [("device", "oven")])
    _ = tasks.sleep(1s)
    expect printed() == [`"level":"warn","msg":"timeout","device":"oven"}`]
    logging.error("stale")
    fail NoAnswer {}
  }) fails NoAnswer {}

  expect printed()[1..] == [`"level":"error","msg":"stale"}`]
}

test "a reader that falls behind is told how many records it missed" {
  print_during(() => for number in 0..5 { logging.info("{number}") })
  expect printed() == [
    `"level":"info","msg":"0"}`,
    `"level":"info","msg":"1"}`,
    `"level":"warn","msg":"records dropped","count":3}`,
  ]
}

test "the work goes on if the output is closed" {
  Stdout.write_unbuffered.answer_next(:failed(:closed))
  print_during(() => {
    logging.info("lost")
    expect tasks.sleep(1s) is :woke
  })
}

test "a write that fails is reported once the work has ended, even if it can be made by then" {
  reason: system.FsError = each(:full, :too_large, :other, :busy)
  Stdout.write_unbuffered.answer_next(:failed(reason))
  time = each(0s, 1s)
  var has_ended = false
  expect print_during(() => {
    logging.info("late")
    if time > 0s { expect tasks.sleep(time) is :woke }
    has_ended = true
  }) fails io.Error { reason, .. }

  expect has_ended
}

test "a failure of the work is reported before one of the output" {
  Stdout.write_unbuffered.answer_next(:failed(:full))
  expect print_during(() => {
    logging.info("lost")
    _ = tasks.sleep(1s)
    fail NoAnswer {}
  }) fails NoAnswer {}
}

test "a reader that's too slow for the last records isn't a failure" {
  Stdout.write_unbuffered.answer_next(each(:timed_out, :canceled, :torn(1)))
  print_during(() => logging.info("lost"))
}
