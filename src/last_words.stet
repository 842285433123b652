// Prints on standard error with a time limit, which `io.report` doesn't have.
import exec
import net
import tasks

const reader_wait = 2s

// The line is lost if nobody reads it in time.
pub fn try_to_print(line: Str) {
  :ok(stream) = Exec.standard_stream(:error) else return
  _ = tasks.limit_waits(reader_wait, () => Net.write(stream, "{line}\n"))
}
