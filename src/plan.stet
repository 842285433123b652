// A plan says which devices are polled in each slot. The only way to get one is `check`, so the
// search that proposes it doesn't have to be trusted.
import ./frame
import ./slot_table { Bus, Device, Table }

// The most slots before a plan repeats. It bounds the planner's work and the dry run's length.
pub const max_cycle = 100_000

pub type SlotCount = Int where 1 <= it <= max_cycle

// A time since slot 0 began. A thousand years is well short of where a Duration's sums are clamped.
pub type Elapsed = Duration where 0s <= it <= 8_760_000h

// A device is polled in slot `first`, and then every `gap` slots.
pub data Entry { device: Device, gap: SlotCount, first: Int } where 0 <= first < gap

pub fn Entry.is_due(self, slot: Size) -> Bool { slot % @gap == @first }

// Returns the device's first slot that isn't before `from`.
pub fn Entry.next_slot(self, from: Size) -> Int {
  claim from <= result < from + @gap and result % @gap == @first
  claim every slot in from..result { slot % @gap != @first }

  in_this_round = from - from % @gap + @first
  if in_this_round >= from { in_this_round } else { in_this_round + @gap }
}

// The most slots from one poll of the device to the next. One poll may begin as its slot starts,
// and the next may finish as its slot ends, so the deadline has to cover one slot more.
pub fn longest_gap(device: Device, bus: Bus) -> Int {
  min(device.period / bus.slot, device.deadline / bus.slot - 1)
}

spec fn is_often_enough(entry: Entry, bus: Bus) -> Bool {
  entry.gap * bus.slot.micros() <= entry.device.period.micros()
    and (entry.gap + 1) * bus.slot.micros() <= entry.device.deadline.micros()
}

// A poll is its reply's data and ten bytes of request and framing.
pub spec fn bytes_in(entries: [Entry], slot: Int) -> Int {
  entries.sum(entry => if slot % entry.gap == entry.first {
    entry.device.reply_size + 10
  } else {
    0
  })
}

fn load_of(entries: [Entry], slot: Size) -> Int {
  claim result == bytes_in(entries, slot)

  entries.sum(entry => if entry.is_due(slot) { Int(frame.poll_bytes(entry.device)) } else { 0 })
}

pub type Plan {
  pub readonly bus: Bus,
  pub readonly entries: List<Entry>,
  pub readonly cycle: SlotCount,
}
  claim every entry in @entries { @cycle % entry.gap == 0 and is_often_enough(entry, @bus) }
  claim every slot in 0..@cycle { bytes_in(@entries, slot) <= @bus.budget }

// The bytes that are planned for a slot.
pub fn Plan.load(self, slot: Size) -> Int {
  // No slot is over the budget, however long the polling goes on.
  claim result == bytes_in(@entries, slot) and result <= @bus.budget

  proof load_repeats(@entries, @cycle, slot)
  load_of(@entries, slot)
}

// Every gap divides the cycle, so checking one cycle covers all of the later slots.
proof fn load_repeats(entries: [Entry], cycle: SlotCount, slot: Size) {
  require every entry in entries { cycle % entry.gap == 0 }
  claim bytes_in(entries, slot) == bytes_in(entries, slot % cycle)
}

// The fullest slot of a proposal that doesn't fit, with the names of its devices.
pub data Overflow { slot: Size, bytes: Int, budget: Int, names: List<Text> }

// Accepts the proposal if every slot is within the budget. It's a bug to propose entries that
// aren't the table's devices, or that are too far apart.
pub fn check(given: Table, entries: [Entry], cycle: SlotCount) -> Plan {
  require entries.size == given.devices.size
  require every i in 0..entries.size { entries[i].device == given.devices[i] }
  require every entry in entries {
    cycle % entry.gap == 0 and entry.gap <= longest_gap(entry.device, given.bus)
  }

  claim succeeds == every slot in 0..cycle { bytes_in(entries, slot) <= given.bus.budget }
  claim if succeeds { result.bus == given.bus and result.entries == entries }
  claim if fails Overflow(overflow) {
    overflow.bytes == bytes_in(entries, overflow.slot) and overflow.bytes > given.bus.budget
  }

  var fullest: Size = 0, bytes = load_of(entries, 0)
  for slot in 0..cycle {
    load = load_of(entries, slot)
    if load > bytes { (fullest, bytes) = (slot, load) }
  }

  if bytes > given.bus.budget {
    names = entries.filter(entry => entry.is_due(fullest)).map(entry => entry.device.name)
    fail Overflow { slot: fullest, bytes, budget: given.bus.budget, names }
  }

  Plan { bus: given.bus, entries, cycle }
}

// Wherever a period begins, one of the device's slots begins within it. Times are in microseconds.
pub proof fn has_a_slot_in_each_period(plan: Plan, entry: Entry, start: Size) {
  require plan.entries.has(entry)

  spec length = plan.bus.slot.micros()
  spec slot = entry.next_slot(start.ceil_div(length))
  claim slot % entry.gap == entry.first
  claim start <= slot * length < start + entry.device.period.micros()
}

// A sample that's asked for in one of the device's slots lasts until its next slot has ended.
pub proof fn a_sample_lasts_until_the_next(plan: Plan, entry: Entry, slot: Size, asked_at: Int) {
  require plan.entries.has(entry), slot + 1 < Size.largest()
  require asked_at >= slot * plan.bus.slot.micros()

  claim (entry.next_slot(slot + 1) + 1) * plan.bus.slot.micros()
    <= asked_at + entry.device.deadline.micros()
}
