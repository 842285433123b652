// Prints log records as JSON lines on standard output. Standard error blocks every task while
// nobody reads it, so a pager or a paused terminal would stop the polling.
import io
import logging
import system
import tasks

const added = tasks.Notify.new()

// How long the last records wait for a reader once the work has ended.
const last_wait = 2s

// It's locked because the sample log's writes, which use another thread, may log too.
pub locked port Unprinted = Backlog { add, first, remove_first }

pub type Backlog { capacity: Int, lines: Deque<Text> = Deque(), dropped: Int = 0 }

pub fn Backlog.new(capacity: Int = 10_000) -> Backlog { Backlog { capacity } }

// After one line is dropped, so are the rest until the reader has caught up. That makes one gap,
// and its notice comes in the right place.
fn Backlog.add(edit self, take line: Text) {
  if @dropped > 0 or @lines.size >= @capacity { @dropped += 1 } else { @lines.push_back(line) }
  added.wake_all()
}

fn Backlog.first(self) -> Text? { @lines.first() }

// Returns how many lines were dropped just after this one.
fn Backlog.remove_first(edit self) -> Int {
  _ = @lines.pop_front()
  if @lines.is_empty() { replace(edit @dropped, 0) } else { 0 }
}

pub data JsonLines { min_level: logging.Level }

pub JsonLines is Log {
  fn is_enabled(self, level: logging.Level) -> Bool { level.is_at_least(@min_level) }
  fn line(self, line: LogLine) { @record(logging.wrap_plain_line(line)) }

  fn record(self, record: system.LogRecord) {
    if logging.is_enabled(record, @min_level) { Unprinted.add("{record.json(Clock.now())}\n") }
  }
}

// Runs `work`, and prints the records as they come. If the output fails, the work goes on, and
// this fails with that io.Error at the end, unless the work failed too.
pub fn print_during<E: Copy>(work: fn() fails E) {
  var failure: E? = none, output_failure: io.Error? = none
  tasks.cancel_when_with(
    edit output_failure,
    () => {
      work() catch e { failure = e }
    },
    noted => {
      print_as_they_come() catch e { noted = e }

      // Returning before the work has ended would cancel it.
      _ = tasks.sleep(forever)
    },
  )
  _ = tasks.uncanceled(last_wait, () => print_backlog()) catch e {
    output_failure = output_failure else e
  }

  if failure is some(e) { fail e }
  if output_failure is some(e) { fail e }
}

fn print_as_they_come() {
  while added.wait_until(forever, () => Unprinted.first() is not none) and print_backlog() {}
}

// Returns false if the reader has gone, or a write was canceled before it made room. A pipe takes a
// single line whole or not at all, but a terminal may be left with part of one.
fn print_backlog() -> Bool {
  while Unprinted.first() is some(line) {
    io.write_stdout(line) catch io.Error { reason: :closed | :canceled, .. } { return false }
    dropped = Unprinted.remove_first()
    if dropped > 0 {
      logging.log(:warn, "records dropped", numbers: [("count", dropped)])
    }
  }

  true
}
