// The real serial line.
import exec
import net
import system
import ./bus_line { Line }
import ./slot_table { Count }

// Other runs are kept off the port for as long as `lock` is open.
pub type SerialLine { connection: net.Conn, lock: system.OpenFile }

pub data OpenFailure { message: Text }

const not_a_port = "it isn't a serial port"

// It's more than Linux holds for a port, so it only stops a read of a line that never pauses.
const max_read = 1_000_000

spec fn has_locked(path: Path) -> Bool {
  any Disk.open(at, _, _) returned opened {
    at == :path(path) and opened is :ok(file) and Disk.lock(file, mode: :exclusive) returned :done
  }
}

// Opens the port for raw bytes: eight data bits, no parity, one stop bit and no flow control.
pub fn open(path: Path, baud: Count) -> SerialLine {
  // Nothing about the port is changed until this run has its lock, which the line keeps.
  claim before Exec.set_modes(_, _) { has_locked(path) }
  claim before Exec.control_line(_, _) { has_locked(path) }
  claim if succeeds { last Disk.lock(result.lock, mode: :exclusive) returned :done }

  // Its modes and its speed aren't changed unless it could be reserved.
  claim before Exec.set_modes(_, _) { Exec.control_line(what: :exclusive(true)) returned :done }
  claim before Exec.control_line(_, what) {
    what == :exclusive(true) or Exec.control_line(what: :exclusive(true)) returned :done
  }

  // A port that's returned is reserved, and was set to that speed. No other is left reserved.
  claim if succeeds {
    Exec.control_line(what: :exclusive(true)) returned :done
      and Exec.control_line(what: :speed(baud)) returned :done
      and Exec.control_line(what: :exclusive(false)) never called
  }

  claim if fails {
    after Exec.control_line(_, what) returned :done {
      if what == :exclusive(true) { Exec.control_line(what: :exclusive(false)) called }
    }
  }

  connection = match Exec.open_stream(path, :both) {
    :ok(opened) => opened
    :failed(:invalid) => fail OpenFailure { message: not_a_port }
    :failed(reason) => fail OpenFailure { message: "{reason}" }
  }

  :ok(found) = Exec.modes(connection) else fail OpenFailure { message: not_a_port }
  line = SerialLine { connection, lock: lock_port(path) }

  // Another program would talk over this one. This comes before any change to the port, since it's
  // what refuses /dev/tty, a name for the port that doesn't share its lock.
  if Exec.control_line(line.connection, :exclusive(true)) is :failed(reason) {
    fail OpenFailure { message: "it can't be reserved: {reason}" }
  }

  set_up(line.connection, found, baud) catch e {
    line.release()
    fail e
  }

  line
}

// A reservation doesn't keep root out, but a lock does, and it ends with the program, even at a
// kill. It's on the port's own file, where every link leads. It isn't an flock, since other
// programs take those, as in `flock PORT buspoll ...`.
fn lock_port(path: Path) -> system.OpenFile {
  file = match Disk.open(:path(path), :write, :default) {
    :ok(opened) => opened
    :failed(reason) => fail OpenFailure { message: "{reason}" }
  }

  match Disk.lock(file, 0, 1, :exclusive) {
    :done => file
    :failed(:busy) => fail OpenFailure { message: "it's in use" }
    :failed(reason) => fail OpenFailure { message: "it can't be locked: {reason}" }
  }
}

fn set_up(connection: net.Conn, found: exec.TerminalModes, baud: Count) {
  // The default modes have eight data bits, which no flag can ask for. The speed is set below.
  var modes = exec.TerminalModes { input: 0, output: 0, local: 0, characters: found.characters }
  modes.set([:clocal], true)
  modes.set_character(:min, 1)
  modes.set_character(:time, 0)
  if Exec.set_modes(connection, modes) is :failed(reason) {
    fail OpenFailure { message: "it can't be set to raw bytes: {reason}" }
  }

  // A driver may pick another speed. Within 2%, the two ends still understand each other.
  is_set = Exec.control_line(connection, :speed(baud)) is :done
    and Exec.line_status(connection) is :ok(status)
    and (status.speed - baud).abs() * 50 <= baud
  if not is_set { fail OpenFailure { message: "it can't run at {baud} baud" } }
}

// Just closing the port would leave it reserved for as long as any other program has it open.
pub fn SerialLine.release(self) {
  claim Exec.control_line(what: :exclusive(false)) called

  // This fails if the port has gone, and its reservation has then gone too.
  _ = Exec.control_line(@connection, :exclusive(false))
}

pub SerialLine is Line {
  // It doesn't wait for room, since requests that queued up would go out in some later slot.
  fn send(self, bytes: [u8]) -> Line.send {
    match Net.write_some(@connection, bytes) {
      :sent(count) => if count == bytes.size { :sent } else { :stuck }
      :closed => :closed
      :secured => panic("a serial port doesn't use TLS")
    }
  }

  fn read(self) -> Line.read {
    // It leaves nothing waiting.
    claim last Net.read_some returned (:ok(0) | :closed | :broken)
      or (result is :ok(bytes) and bytes.size >= max_read)

    var bytes = List<u8>()
    loop {
      match Net.read_some(@connection, edit bytes, max_read) {
        :ok(count) => if count == 0 or bytes.size >= max_read { return :ok(bytes) }
        // The last bytes may be a reply, and the next read will find the line closed again.
        :closed | :broken => return if bytes.is_empty() { :closed } else { :ok(bytes) }
      }
    }
  }

  fn wait_for_input(self) -> Line.wait_for_input {
    match Net.wait_for_any([@connection.id()], []) {
      :ready(_) => :ready
      :timed_out => :timed_out
      :canceled => :canceled
      :malformed => :malformed
    }
  }
}
