// Simulated instruments on a simulated wire, which keeps its own account of what it carried.
import tasks
import ./bus_line { Line }
import ./frame { reply }
import ./plan { Elapsed }
import ./slot_table { Table }

// A device doesn't answer the requests that it gets from `from` until `until`.
pub data Silence { address: u8, from: Duration = 0s, until: Duration = forever }

// The owner's 36 instruments, whose thermocouples take 10 ms to answer.
pub fn thermocouple_rig() -> Text {
  kinds: List<(Text, Int, Text)> = [
    ("strain", 6, "period=100ms reply=12 deadline=300ms"),
    ("press", 8, "period=200ms reply=4 deadline=600ms"),
    ("tc", 16, "period=1000ms reply=2 deadline=3000ms answer=10ms"),
    ("flow", 4, "period=500ms reply=16 deadline=1500ms"),
    ("vib", 2, "period=500ms reply=200 deadline=1500ms"),
  ]

  var text = "slot 50ms\nbudget 400\nbaud 115200\nanswer 2ms\n", address = 0
  for (kind, count, fields) in kinds {
    for i in 0..count {
      address += 1
      text.add("device {kind}{i} address={address} {fields}\n")
    }
  }

  text
}

pub data Request { address: u8, sequence: u8, sent_at: Duration }
pub data Answer { address: u8, asked_at: Elapsed, arrives_at: Duration, reading: List<u8> }

pub shared port Bench = Wire {
  put,
  leave_input,
  set_turnaround,
  damage,
  take_input,
  time_to_input,
  requests,
  answers,
  fullest_slot,
  collisions,
}

pub type Wire {
  given: Table,
  start: MonotonicTime,
  silences: List<Silence>,
  turnaround: Duration,
  own_turnarounds: Map<u8, Duration> = Map(),
  damaged: Set<(u8, u8)> = Set(),
  bytes_by_slot: Map<Int, Int> = Map(),
  busy_until: Duration = 0s,
  collision_count: Int = 0,
  in_flight: Deque<(Duration, List<u8>)> = Deque(),
  requested: List<Request> = [],
  answered: List<Answer> = [],
}

pub fn Wire.new(
  given: Table,
  start: MonotonicTime,
  silences: [Silence],
  turnaround: Duration = 0s,
) -> Wire {
  Wire { given, start, silences, turnaround }
}

fn Wire.now(self) -> Duration { Clock.monotonic() - @start }

// Counts each byte in the slot in which it begins to cross, and returns when the last has crossed.
fn Wire.carry(edit self, from: Duration, size: Int) -> Duration {
  if from < @busy_until { @collision_count += 1 }
  for byte in 0..size {
    @bytes_by_slot.increment((from + 10s * byte / @given.bus.baud) / @given.bus.slot)
  }

  @busy_until = from + 10s * size / @given.bus.baud
  @busy_until
}

fn Wire.put(edit self, request: [u8]) {
  (address, asked_at) = (request[1], @now())
  @requested.push(Request { address, sequence: request[2], sent_at: asked_at })
  heard_at = @carry(asked_at, request.size)
  if @silences.any(gap => gap.address == address and gap.from <= asked_at < gap.until) { return }
  size = @given.devices.first_where(device => device.address == address)?.reply_size
    else panic("no device has that address")
  reading = List.filled_by(size, i => u8.wrap(@answered.size + i))
  var bytes = reply(address, request[2], reading)
  is_damaged = @damaged.has((address, request[2]))
  if is_damaged { bytes[3] ^= 1 }
  arrives_at = @carry(heard_at + (@own_turnarounds.get(address) else @turnaround), bytes.size)
  @in_flight.push_back((arrives_at, bytes))
  if not is_damaged {
    @answered.push(Answer { address, asked_at, arrives_at, reading })
  }
}

fn Wire.set_turnaround(edit self, address: u8, time: Duration) { @own_turnarounds[address] = time }

// Noise flips a bit of the device's reply to the request with that number.
fn Wire.damage(edit self, address: u8, sequence: u8) { @damaged.add((address, sequence)) }

// Leaves bytes waiting to be read, which no request of this run asked for.
fn Wire.leave_input(edit self, bytes: [u8]) { @in_flight.push_front((0s, copy bytes)) }

fn Wire.take_input(edit self) -> List<u8> {
  var input = List<u8>()
  while @time_to_input() <= 0s and @in_flight.pop_front() is some((_, bytes)) {
    input.extend(bytes)
  }

  input
}

fn Wire.time_to_input(self) -> Duration {
  if @in_flight.first() is some(next) { next.0 - @now() } else { forever }
}

fn Wire.requests(self) -> List<Request> { @requested }
fn Wire.answers(self) -> List<Answer> { @answered }
fn Wire.fullest_slot(self) -> Int { @bytes_by_slot.values().max() else 0 }
fn Wire.collisions(self) -> Int { @collision_count }

pub data FakeLine {}

pub FakeLine is Line {
  fn send(self, bytes: [u8]) -> Line.send {
    Bench.put(bytes)
    :sent
  }

  fn read(self) -> Line.read { :ok(Bench.take_input()) }

  fn wait_for_input(self) -> Line.wait_for_input {
    if Timer.sleep(Bench.time_to_input()) is :woke { :ready } else { :canceled }
  }
}

// A test's waits are rounded up to whole milliseconds, where a real one is good to the microsecond.
// This clock and timer run a thousand times slower than the test's, so nothing is rounded.
pub const slowdown = 1000

pub data FineTime { start: MonotonicTime, began: Moment }

pub fn FineTime.new() -> FineTime { FineTime { start: Clock.monotonic(), began: Clock.now() } }

fn FineTime.elapsed(self) -> Duration { (Clock.monotonic() - @start) / slowdown }

pub FineTime is Clock {
  fn now(self) -> Moment { @began + @elapsed() }
  fn monotonic(self) -> MonotonicTime { @start + @elapsed() }
  fn monotonic_micros(self) -> Int { @elapsed().micros() }
}

pub FineTime is Timer {
  fn sleep(self, time: Duration) -> Timer.sleep { Timer.sleep(time * slowdown) }
  fn block_core(self, time: Duration) { Timer.block_core(time * slowdown) }
}

// Overshoots each wait by a thousandth, as Linux may on an idle machine.
pub data LinuxTimer {}

pub LinuxTimer is Timer {
  fn sleep(self, time: Duration) -> Timer.sleep { Timer.sleep(time + time / 1000) }
  fn block_core(self, time: Duration) { Timer.block_core(time) }
}
