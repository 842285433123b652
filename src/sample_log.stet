// The sample log, a CSV file that's only ever added to.
import codec
import cores
import csv
import io
import tasks
import time
import ./rig { Event, Rig }

// The event comes last, so that a row that a crash or a failing disk cut short can't pass for a
// sample with less data.
const columns = "time,device,data,event"
const header = "{columns}\n"
const write_interval = 250ms

// Samples wait in memory while a write is under way, so a dead disk can't be waited on forever.
pub const write_limit = 1m

pub data WriteFailure { message: Text }

pub table Refusal  | reason: Str {
  not_a_plain_file | "isn't a plain file"
  not_a_sample_log | "isn't a sample log"
}

// Fails with a Refusal if rows don't belong in that file. It only reads.
pub fn check(path: Path) {
  // `append_lines` only takes it by this name.
  if path.display() == "/dev/null" { return }

  // Opening a pipe or a device could disturb it, so its kind is looked at first.
  found = io.stat(path) else return
  if found.kind is not :file { fail Refusal.not_a_plain_file }

  // There's room for the columns and a CR LF.
  var start = List.filled(columns.size + 2, u8(0))
  start.truncate(io.open(path).read_at(0, edit start))
  if not start.is_empty() and not has_header(start) { fail Refusal.not_a_sample_log }
}

fn has_header(start: [u8]) -> Bool {
  rest = start.strip_prefix(columns) else return false
  rest.is_empty() or rest.starts_with("\n") or rest.starts_with("\r\n")
}

// Creates the log if it's missing, so that a bad path is found before any polling.
pub fn prepare(path: Path) { append(path, "") }

// Runs `work`, and writes the rig's events as they come. The last of them are written even if
// `work` fails or is canceled. If a write fails, `work` is canceled.
pub fn write_during<E: Copy>(path: Path, work: fn() fails E) {
  var failure: E? = none
  _ = tasks.all(
    () => {
      work() catch e { failure = e }
      tasks.cancel_siblings()
    },
    () => {
      while tasks.sleep(write_interval) is :woke { write_events(path) }

      // `work` may take seconds to end, and a second Ctrl-C in that time would kill the program.
      write_events(path)
    },
  )
  write_events(path)
  if failure is some(e) { fail e }
}

fn write_events(path: Path) {
  // The events that it takes from the rig are written, or it fails.
  claim before append(_, lines) {
    any format(events) returned rows { rows == lines and Rig.take_events returned events }
  }

  claim if succeeds {
    Rig.take_events.calls.size == 1
      and after Rig.take_events returned events { events.is_empty() or append returned _ }
  }

  events = Rig.take_events()
  if not events.is_empty() { append(path, format(events)) }
}

// Another thread waits for the disk, so that the polling keeps its time.
fn append(path: Path, lines: Str) {
  claim before io.append_lines(_, bytes, _) { bytes == lines.bytes }
  claim if succeeds { io.append_lines returned _ }

  tasks.uncanceled(write_limit, () => {
    cores.without_blocking(() => io.append_lines(path, lines, header_for(path)))
  }) catch e {
    fail WriteFailure {
      message: match e {
        io.Error(reason) => "{reason}"
        cores.Interrupted(_) => "a write took over {write_limit}"
      },
    }
  }
}

// `append_lines` gives /dev/stderr or /dev/fd/2 the header at every call, even if that's a plain
// file. Other logs are left to it, since one could be rotated between a look here and the write.
fn header_for(path: Path) -> Str {
  is_stderr = path.display().ends_with("/stderr") or path.display().ends_with("/2")
  if is_stderr and io.stat(path) is some(found) and found.size > 0 { "" } else { header }
}

fn format(events: [Event]) -> Text {
  var lines = ""
  for event in events {
    (kind, reading) = match event.what {
      :sample(bytes) => ("sample", codec.hex(bytes))
      :stale => ("stale", "")
      :recovered => ("recovered", "")
    }

    row: List<Text> = [time.format_ms(event.at.time), event.device, reading, kind]
    csv.add_exact_row(edit lines, row, ',', :lf)
  }

  lines
}
