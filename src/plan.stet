// A plan says which devices are polled in each slot. The only way to get one is `check`, so the
// search that proposes it doesn't have to be trusted.
import ./frame
import ./slot_table { Bus, Device, Table }

// The most slots before a plan repeats. It bounds the planner's work and the dry run's length.
pub const max_cycle = 100_000

// The least time that a slot may leave each of its devices to answer.
pub const min_time_to_answer = 1ms

pub type SlotCount = Int where 1 <= it <= max_cycle

// A time since slot 0 began. A thousand years is well short of where a Duration's sums are clamped.
pub type Elapsed = Duration where 0s <= it <= 8_760_000h

// A device is polled in slot `first`, and then every `gap` slots.
pub data Entry { device: Device, gap: SlotCount, first: Int } where 0 <= first < gap

pub fn Entry.is_due(self, slot: Size) -> Bool { slot % @gap == @first }

// Returns the device's first slot that isn't before `from`.
pub fn Entry.next_slot(self, from: Size) -> Int {
  claim from <= result < from + @gap and result % @gap == @first
  claim every slot in from..result { slot % @gap != @first }

  in_this_round = from - from % @gap + @first
  if in_this_round >= from { in_this_round } else { in_this_round + @gap }
}

// The most slots from one poll of the device to the next. One poll may begin as its slot starts,
// and the next may finish as its slot ends, so the deadline has to cover one slot more.
pub fn longest_gap(device: Device, bus: Bus) -> Int {
  min(device.period / bus.slot, device.deadline / bus.slot - 1)
}

spec fn is_often_enough(entry: Entry, bus: Bus) -> Bool {
  entry.gap * bus.slot.micros() <= entry.device.period.micros()
    and (entry.gap + 1) * bus.slot.micros() <= entry.device.deadline.micros()
}

// A poll is its reply's data and ten bytes of request and framing.
pub spec fn bytes_in(entries: [Entry], slot: Int) -> Int {
  entries.sum(entry => if slot % entry.gap == entry.first {
    entry.device.reply_size + 10
  } else {
    0
  })
}

pub spec fn polls_in(entries: [Entry], slot: Int) -> Int {
  entries.count(entry => slot % entry.gap == entry.first)
}

// The names of the slot's devices, in the order of the entries.
pub spec fn names_in(entries: [Entry], slot: Int) -> [Text] {
  entries.filter(entry => slot % entry.gap == entry.first).map(entry => entry.device.name)
}

// Whether the entries are the table's devices, in its order, each polled as often as it has to be.
pub spec fn is_layout_of(entries: [Entry], given: Table) -> Bool {
  entries.size == given.devices.size and every i in 0..entries.size {
    entries[i].device == given.devices[i] and is_often_enough(entries[i], given.bus)
  }
}

// Whether `time` is enough for the bytes, at ten bits each, and for each of the polls to wait
// `to_answer` for its device. Times are in microseconds, and nothing is rounded.
pub spec fn has_time(bus: Bus, time: Int, bytes: Int, polls: Int, to_answer: Int) -> Bool {
  bytes * 10 * 1_000_000 <= (time - polls * to_answer) * bus.baud
}

// Whether the slot leaves each of its polls that many microseconds to answer.
pub spec fn leaves(bus: Bus, entries: [Entry], slot: Int, to_answer: Int) -> Bool {
  has_time(bus, bus.slot.micros(), bytes_in(entries, slot), polls_in(entries, slot), to_answer)
}

// Some polls, and the bytes that they put on the wire.
pub data Load { bytes: Size = 0, polls: Size = 0 }

// Each poll's equal part of the `time` that the bytes don't take. It's under a microsecond if they
// take all of it, or more.
pub fn Load.time_to_answer(self, bus: Bus, time: Duration) -> Duration {
  require @polls > 0, @bytes <= bus.budget, 0s <= time <= bus.slot

  // It's the most whole microseconds that every poll can have.
  claim every to_answer: Int {
    if to_answer > 0 {
      has_time(bus, time.micros(), @bytes, @polls, to_answer) == (to_answer <= result.micros())
    }
  }

  (time - bus.wire_time(u32(@bytes))) / @polls
}

fn load_of(entries: [Entry], slot: Size) -> Load {
  claim result.bytes == bytes_in(entries, slot) and result.polls == polls_in(entries, slot)

  var load = Load {}
  for entry in entries {
    if entry.is_due(slot) {
      load.bytes += frame.poll_bytes(entry.device)
      load.polls += 1
    }
  }

  load
}

pub type Plan {
  pub readonly bus: Bus,
  pub readonly entries: List<Entry>,
  pub readonly cycle: SlotCount,
}
  claim every entry in @entries { @cycle % entry.gap == 0 and is_often_enough(entry, @bus) }
  claim every slot in 0..@cycle { bytes_in(@entries, slot) <= @bus.budget }
  claim every slot in 0..@cycle { leaves(@bus, @entries, slot, 1000) }

pub spec fn Plan.has_distinct_devices(self) -> Bool {
  slot_table.are_distinct(@entries.map(entry => entry.device))
}

// What's planned for a slot.
pub fn Plan.load(self, slot: Size) -> Load {
  claim result.bytes == bytes_in(@entries, slot) and result.polls == polls_in(@entries, slot)

  // No slot is over the budget or leaves under 1 ms to answer, however long the polling goes on.
  claim result.bytes <= @bus.budget and leaves(@bus, @entries, slot, 1000)

  proof load_repeats(@entries, @cycle, slot)
  load_of(@entries, slot)
}

// Every gap divides the cycle, so checking one cycle covers all of the later slots.
proof fn load_repeats(entries: [Entry], cycle: SlotCount, slot: Size) {
  require every entry in entries { cycle % entry.gap == 0 }
  claim bytes_in(entries, slot) == bytes_in(entries, slot % cycle)
  claim polls_in(entries, slot) == polls_in(entries, slot % cycle)
}

// The worst slot of a proposal that doesn't fit, with the names of its devices. It's the fullest if
// that's over the budget, and otherwise the one with the least time to answer.
pub data Overflow { slot: Size, bytes: Int, budget: Int, names: List<Text> }

pub spec fn Overflow.is_real(self, bus: Bus) -> Bool {
  @bytes > bus.budget or not has_time(bus, bus.slot.micros(), @bytes, @names.size, 1000)
}

// Whether it gives its slot's own bytes and devices in that layout, and the bus's own budget.
pub spec fn Overflow.describes(self, bus: Bus, entries: [Entry]) -> Bool {
  @bytes == bytes_in(entries, @slot)
    and @names == names_in(entries, @slot)
    and @names.size == polls_in(entries, @slot)
    and @budget == bus.budget
}

fn overflow_at(bus: Bus, entries: [Entry], slot: Size) -> Overflow {
  claim result.slot == slot and result.describes(bus, entries)

  names = entries.filter(entry => entry.is_due(slot)).map(entry => entry.device.name)
  Overflow { slot, bytes: load_of(entries, slot).bytes, budget: bus.budget, names }
}

// Accepts the proposal if every slot is within the budget and leaves time to answer. It's a bug to
// propose entries that aren't the table's devices, or that are too far apart.
pub fn check(given: Table, entries: [Entry], cycle: SlotCount) -> Plan {
  require entries.size == given.devices.size
  require every i in 0..entries.size { entries[i].device == given.devices[i] }
  require every entry in entries {
    cycle % entry.gap == 0 and entry.gap <= longest_gap(entry.device, given.bus)
  }

  claim succeeds == every slot in 0..cycle {
    bytes_in(entries, slot) <= given.bus.budget and leaves(given.bus, entries, slot, 1000)
  }

  claim if succeeds { result.bus == given.bus and result.entries == entries }
  claim if fails Overflow(overflow) {
    is_layout_of(entries, given)
      and overflow.slot < cycle
      and overflow.describes(given.bus, entries)
      and overflow.is_real(given.bus)
  }

  // If any slot is over the budget, the refusal names the fullest.
  claim if fails Overflow(overflow) {
    every slot in 0..cycle {
      bytes_in(entries, slot) <= max(overflow.bytes, given.bus.budget)
    }
  }

  bus = given.bus
  var fullest: Size = 0, bytes = 0, tightest: Size = 0, least_time = forever
  for slot in 0..cycle {
    invariant every done in 0..slot { bytes_in(entries, done) <= bytes }
    invariant bytes == 0 or (bytes == bytes_in(entries, fullest) and fullest < cycle)
    invariant if least_time < min_time_to_answer {
      not leaves(bus, entries, tightest, 1000) and tightest < cycle
    } else {
      bytes > bus.budget or every done in 0..slot { leaves(bus, entries, done, 1000) }
    }

    load = load_of(entries, slot)
    if load.bytes > bytes { (fullest, bytes) = (slot, load.bytes) }
    if load.polls == 0 or load.bytes > bus.budget { continue }
    time = load.time_to_answer(bus, bus.slot)
    prove leaves(bus, entries, slot, 1000) == (time >= min_time_to_answer)
    if time < least_time { (tightest, least_time) = (slot, time) }
  }

  prove every slot in 0..cycle { bytes_in(entries, slot) <= bytes }
  if bytes > bus.budget { fail overflow_at(bus, entries, fullest) }
  if least_time < min_time_to_answer { fail overflow_at(bus, entries, tightest) }
  Plan { bus, entries, cycle }
}

// Wherever a period begins, one of the device's slots begins within it. Times are in microseconds.
pub proof fn has_a_slot_in_each_period(plan: Plan, entry: Entry, start: Size) {
  require plan.entries.has(entry)

  spec length = plan.bus.slot.micros()
  spec slot = entry.next_slot(start.ceil_div(length))
  claim slot % entry.gap == entry.first
  claim start <= slot * length < start + entry.device.period.micros()
}

// A sample that's asked for in one of the device's slots lasts until its next slot has ended.
pub proof fn a_sample_lasts_until_the_next(plan: Plan, entry: Entry, slot: Size, asked_at: Int) {
  require plan.entries.has(entry), slot + 1 < Size.largest()
  require asked_at >= slot * plan.bus.slot.micros()

  claim (entry.next_slot(slot + 1) + 1) * plan.bus.slot.micros()
    <= asked_at + entry.device.deadline.micros()
}
