// What a probe found out about one device.

// How many times each device is asked.
pub const request_count = 5

// `times` has how long each answer took, less its bytes' time.
pub data Finding { name: Text, given: Duration, times: List<Duration> } where given >= 1ms

pub table Verdict | words: Str {
  ok              | "ok"
  too_slow        | "too slow"
  unreliable      | "unreliable"
  silent          | "silent"
}

// The least answer time that a table could set to cover every answer.
fn Finding.slowest(self) -> Duration? {
  claim (result is none) == @times.is_empty()
  claim if result is some(slowest) {
    slowest >= 1ms and every time in @times { time <= slowest }
  }

  longest = try @times.max()
  max(longest, 1ms).round_up(1ms)
}

pub fn Finding.verdict(self) -> Verdict {
  // A device that's ok missed no request, and answered each within its given time.
  claim if result is :ok {
    @times.size == 5 and every time in @times { time <= @given }
  }

  // It's too slow just if an answer took longer than the given time that's printed.
  claim (result is :too_slow)
    == any time in @times { time.micros() > @given.micros() / 1000 * 1000 }
  claim (result is :silent) == @times.is_empty()
  claim if result is :unreliable { @times.size != 5 }

  slowest = @slowest() else return :silent
  if slowest > @given.round_down(1ms) { return :too_slow }
  if @times.size == request_count { :ok } else { :unreliable }
}

pub fn Finding.line(self) -> Text {
  var line = "{@name}: {@times.size} of {request_count} answered"
  if @slowest() is some(slowest) {
    line.add(", slowest {slowest}, given {@given.round_down(1ms)}")
  }

  line + ": {@verdict().words}"
}
