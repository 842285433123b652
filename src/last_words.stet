// Prints on standard error with a time limit, which `io.report` doesn't have.
import exec
import net
import tasks

const reader_wait = 2s

// The line is lost if nobody reads it in time.
pub fn try_to_print(line: Str) {
  // Exec and Net could reach the bus, but this only opens standard error and writes to that.
  claim never uses Exec except [Exec.standard_stream]
  claim never uses Net except [Net.write]
  claim before Exec.standard_stream(of) { of is :error }
  claim before Net.write(to, _) { Exec.standard_stream(:error) returned :ok(to) }

  :ok(stream) = Exec.standard_stream(:error) else return
  _ = tasks.limit_waits(reader_wait, () => Net.write(stream, "{line}\n"))
}
