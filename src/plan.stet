// A plan says which devices are polled in each slot. The only way to get one is `check`, so the
// search that proposes it doesn't have to be trusted.
import ./frame
import ./slot_table { Bus, Device, Table }

// The most slots before a plan repeats. It bounds the planner's work and the dry run's length.
pub const max_cycle = 100_000

pub type SlotCount = Int where 1 <= it <= max_cycle

// A time since slot 0 began. A thousand years is well short of where a Duration's sums are clamped.
pub type Elapsed = Duration where 0s <= it <= 8_760_000h

// A device is polled in slot `first`, and then every `gap` slots.
pub data Entry { device: Device, gap: SlotCount, first: Int } where 0 <= first < gap

pub fn Entry.is_due(self, slot: Size) -> Bool { slot % @gap == @first }

// Returns the device's first slot that isn't before `from`.
pub fn Entry.next_slot(self, from: Size) -> Int {
  claim from <= result < from + @gap and result % @gap == @first
  claim every slot in from..result { slot % @gap != @first }

  in_this_round = from - from % @gap + @first
  if in_this_round >= from { in_this_round } else { in_this_round + @gap }
}

// The most slots from one poll of the device to the next. One poll may begin as its slot starts,
// and the next may finish as its slot ends, so the deadline has to cover one slot more.
pub fn longest_gap(device: Device, bus: Bus) -> Int {
  min(device.period / bus.slot, device.deadline / bus.slot - 1)
}

spec fn is_often_enough(entry: Entry, bus: Bus) -> Bool {
  entry.gap * bus.slot.micros() <= entry.device.period.micros()
    and (entry.gap + 1) * bus.slot.micros() <= entry.device.deadline.micros()
}

// A poll is its reply's data and ten bytes of request and framing.
pub spec fn bytes_in(entries: [Entry], slot: Int) -> Int {
  entries.sum(entry => if slot % entry.gap == entry.first {
    entry.device.reply_size + 10
  } else {
    0
  })
}

pub spec fn polls_in(entries: [Entry], slot: Int) -> Int {
  entries.count(entry => slot % entry.gap == entry.first)
}

// The answer times of the slot's devices, in microseconds.
pub spec fn answers_in(entries: [Entry], slot: Int) -> Int {
  entries.sum(entry => if slot % entry.gap == entry.first {
    entry.device.answer.micros()
  } else {
    0
  })
}

// The names of the slot's devices, in the order of the entries.
pub spec fn names_in(entries: [Entry], slot: Int) -> [Text] {
  entries.filter(entry => slot % entry.gap == entry.first).map(entry => entry.device.name)
}

// Whether the entries are the table's devices, in its order, each polled as often as it has to be.
pub spec fn is_layout_of(entries: [Entry], given: Table) -> Bool {
  entries.size == given.devices.size and every i in 0..entries.size {
    entries[i].device == given.devices[i] and is_often_enough(entries[i], given.bus)
  }
}

// Whether `time` is enough for the bytes, at ten bits each, and for `waits` besides. Times are in
// microseconds, and nothing is rounded.
pub spec fn has_time(bus: Bus, time: Int, bytes: Int, waits: Int) -> Bool {
  bytes * 10 * 1_000_000 <= (time - waits) * bus.baud
}

// Whether the slot's bytes and its devices' answer times take at most that many microseconds.
pub spec fn takes_at_most(bus: Bus, entries: [Entry], slot: Int, time: Int) -> Bool {
  has_time(bus, time, bytes_in(entries, slot), answers_in(entries, slot))
}

// Whether the slot has that many microseconds to spare for each of its polls.
pub spec fn spares(bus: Bus, entries: [Entry], slot: Int, spare: Int) -> Bool {
  takes_at_most(bus, entries, slot, bus.slot.micros() - polls_in(entries, slot) * spare)
}

pub spec fn fits(bus: Bus, entries: [Entry], slot: Int) -> Bool {
  bytes_in(entries, slot) <= bus.budget and takes_at_most(bus, entries, slot, bus.slot.micros())
}

// Some polls, the bytes that they put on the wire, and their waits in microseconds. A poll's *wait*
// is the time that's set aside for its device to answer, before any spare time is shared out.
pub data Load { bytes: Size = 0, polls: Size = 0, waits: Size = 0 }

spec fn Load.is_of(self, entries: [Entry], slot: Int) -> Bool {
  @bytes == bytes_in(entries, slot)
    and @polls == polls_in(entries, slot)
    and @waits == answers_in(entries, slot)
}

// The time that the bytes and the waits need.
pub fn Load.time(self, bus: Bus) -> Duration {
  require @bytes <= bus.budget

  // It's the fewest whole microseconds that are enough.
  claim every time: Int {
    has_time(bus, time, @bytes, @waits) == (result.micros() <= time)
  }

  bus.wire_time(u32(@bytes)) + @waits * 1us
}

fn Load.fits(self, bus: Bus) -> Bool { @bytes <= bus.budget and @time(bus) <= bus.slot }

// Each poll's equal part of the `time` that they don't need. It's negative if they need more.
pub fn Load.spare_each(self, bus: Bus, time: Duration) -> Duration {
  require @polls > 0, @bytes <= bus.budget, 0s <= time <= bus.slot

  // It's the most whole microseconds that every poll can have.
  claim every spare: Int {
    has_time(bus, time.micros(), @bytes, @waits + @polls * spare) == (spare <= result.micros())
  }

  (time - @time(bus)).micros().floor_div(@polls) * 1us
}

// Each poll's part of a whole slot's spare time. An empty slot has all of it to spare.
fn Load.share_of_spare(self, bus: Bus) -> Duration {
  require @bytes <= bus.budget

  if @polls == 0 { bus.slot } else { @spare_each(bus, bus.slot) }
}

fn load_of(entries: [Entry], slot: Size) -> Load {
  claim result.is_of(entries, slot)
  claim if result.polls == 0 { result == Load {} }

  var load = Load {}
  for entry in entries {
    if entry.is_due(slot) {
      load.bytes += frame.poll_bytes(entry.device)
      load.polls += 1
      load.waits += entry.device.answer.micros()
    }
  }

  load
}

pub type Plan {
  pub readonly bus: Bus,
  pub readonly entries: List<Entry>,
  pub readonly cycle: SlotCount,
  pub readonly sets_answer_times: Bool,
}
  claim every entry in @entries { @cycle % entry.gap == 0 and is_often_enough(entry, @bus) }
  claim every slot in 0..@cycle { fits(@bus, @entries, slot) }

pub spec fn Plan.has_distinct_devices(self) -> Bool {
  slot_table.are_distinct(@entries.map(entry => entry.device))
}

// What's planned for a slot. A plan sets aside each device's answer time as its wait.
pub fn Plan.load(self, slot: Size) -> Load {
  claim result.is_of(@entries, slot)

  // Every slot fits, however long the polling goes on.
  claim result.bytes <= @bus.budget
    and has_time(@bus, @bus.slot.micros(), result.bytes, result.waits)

  proof load_repeats(@entries, @cycle, slot)
  load_of(@entries, slot)
}

// Each device's answer time and its share of the spare time, in its tightest slot.
pub fn Plan.given_times(self) -> List<Duration> {
  claim result.size == @entries.size

  // No device is given less than its answer time, or more than one of its slots can give each poll.
  claim every i in 0..@entries.size { result[i] >= @entries[i].device.answer }
  claim every i in 0..@entries.size {
    spare = result[i].micros() - @entries[i].device.answer.micros()
    every slot in 0..@cycle {
      if slot % @entries[i].gap == @entries[i].first { spares(@bus, @entries, slot, spare) }
    }
  }

  shares = List.filled_by(@cycle, slot => @share_of_spare(slot))
  @entries.map(entry => entry.device.answer + least_share(entry, shares, @bus.slot))
}

fn Plan.share_of_spare(self, slot: Size) -> Duration {
  claim 0s <= result <= @bus.slot
  claim every spare in 0..=result.micros() { spares(@bus, @entries, slot, spare) }

  @load(slot).share_of_spare(@bus)
}

fn least_share(entry: Entry, shares: [Duration], at_most: Duration) -> Duration {
  claim result == at_most or shares.has(result)
  claim every slot in 0..shares.size {
    if slot % entry.gap == entry.first { result <= shares[slot] }
  }

  var least = at_most, slot = entry.first
  while slot < shares.size {
    least = min(least, shares[slot])
    slot = entry.next_slot(slot + 1)
  }

  least
}

// Every gap divides the cycle, so checking one cycle covers all of the later slots.
proof fn load_repeats(entries: [Entry], cycle: SlotCount, slot: Size) {
  require every entry in entries { cycle % entry.gap == 0 }
  claim bytes_in(entries, slot) == bytes_in(entries, slot % cycle)
  claim polls_in(entries, slot) == polls_in(entries, slot % cycle)
  claim answers_in(entries, slot) == answers_in(entries, slot % cycle)
}

// The worst slot of a proposal that doesn't fit, with the names of its devices. `time` is what it
// needs for its bytes and their answers, or none if it's over the budget.
pub data Overflow { slot: Size, bytes: Int, budget: Int, time: Duration?, names: List<Text> }

pub spec fn Overflow.is_real(self, bus: Bus) -> Bool {
  if @time is some(needed) { needed > bus.slot } else { @bytes > bus.budget }
}

// Whether it gives its slot's own bytes, time and devices in that layout, and the bus's own budget.
pub spec fn Overflow.describes(self, bus: Bus, entries: [Entry]) -> Bool {
  @bytes == bytes_in(entries, @slot)
    and @names == names_in(entries, @slot)
    and @names.size == polls_in(entries, @slot)
    and @budget == bus.budget
    and if @time is some(needed) {
      @bytes <= bus.budget
        and takes_at_most(bus, entries, @slot, needed.micros())
        and not takes_at_most(bus, entries, @slot, needed.micros() - 1)
    } else {
      @bytes > bus.budget
    }
}

fn overflow_at(bus: Bus, entries: [Entry], slot: Size) -> Overflow {
  claim result.slot == slot and result.describes(bus, entries)

  names = entries.filter(entry => entry.is_due(slot)).map(entry => entry.device.name)
  load = load_of(entries, slot)
  time: Duration? = if load.bytes <= bus.budget { load.time(bus) } else { none }
  Overflow { slot, bytes: load.bytes, budget: bus.budget, time, names }
}

// Accepts the proposal if every slot fits. It's a bug to propose entries that aren't the table's
// devices, or that are too far apart.
pub fn check(given: Table, entries: [Entry], cycle: SlotCount) -> Plan {
  require entries.size == given.devices.size
  require every i in 0..entries.size { entries[i].device == given.devices[i] }
  require every entry in entries {
    cycle % entry.gap == 0 and entry.gap <= longest_gap(entry.device, given.bus)
  }

  claim succeeds == every slot in 0..cycle { fits(given.bus, entries, slot) }
  claim if succeeds { result.bus == given.bus and result.entries == entries }
  claim if fails Overflow(overflow) {
    is_layout_of(entries, given)
      and overflow.slot < cycle
      and overflow.describes(given.bus, entries)
      and overflow.is_real(given.bus)
  }

  // If any slot is over the budget, the refusal names the fullest.
  claim if fails Overflow(overflow) {
    every slot in 0..cycle {
      bytes_in(entries, slot) <= max(overflow.bytes, given.bus.budget)
    }
  }

  // Otherwise, if the table sets answer times, no slot needs more time than the one that it names.
  claim if fails Overflow(overflow) {
    if given.sets_answer_times and overflow.time is some(needed) {
      every slot in 0..cycle { takes_at_most(given.bus, entries, slot, needed.micros()) }
    }
  }

  for slot in 0..cycle {
    if not load_of(entries, slot).fits(given.bus) {
      loads = List.filled_by(cycle, other => load_of(entries, other))
      prove loads[slot].polls > 0 and not loads[slot].fits(given.bus)
      fail overflow_at(given.bus, entries, worst_slot(given, loads))
    }
  }

  Plan { bus: given.bus, entries, cycle, sets_answer_times: given.sets_answer_times }
}

// The slot that a refusal names. One for time speaks of the slot's whole need if the table sets
// answer times, and otherwise of what's left for each poll.
fn worst_slot(given: Table, loads: [Load]) -> Size {
  claim result < loads.size

  // If that slot fits, so does every slot that has a poll.
  claim if loads[result].fits(given.bus) {
    every load in loads { load.polls == 0 or load.fits(given.bus) }
  }

  fullest = fullest_slot(loads)
  if loads[fullest].bytes > given.bus.budget {
    fullest
  } else if given.sets_answer_times {
    slot_needing_most_time(given.bus, loads)
  } else {
    slot_with_least_spare_each(given.bus, loads)
  }
}

// Here and in the next two, a tie goes to the earliest slot.
fn fullest_slot(loads: [Load]) -> Size {
  claim result < loads.size and every load in loads { load.bytes <= loads[result].bytes }

  loads.find_max_by(load => load.bytes) else panic("a cycle has a slot")
}

fn slot_needing_most_time(bus: Bus, loads: [Load]) -> Size {
  require every load in loads { load.bytes <= bus.budget }

  claim result < loads.size and every load in loads { load.time(bus) <= loads[result].time(bus) }

  loads.find_max_by(load => load.time(bus)) else panic("a cycle has a slot")
}

fn slot_with_least_spare_each(bus: Bus, loads: [Load]) -> Size {
  require every load in loads { load.bytes <= bus.budget }

  claim result < loads.size and every load in loads {
    loads[result].share_of_spare(bus) <= load.share_of_spare(bus)
  }

  loads.find_min_by(load => load.share_of_spare(bus)) else panic("a cycle has a slot")
}

// Wherever a period begins, one of the device's slots begins within it. Times are in microseconds.
pub proof fn has_a_slot_in_each_period(plan: Plan, entry: Entry, start: Size) {
  require plan.entries.has(entry)

  spec length = plan.bus.slot.micros()
  spec slot = entry.next_slot(start.ceil_div(length))
  claim slot % entry.gap == entry.first
  claim start <= slot * length < start + entry.device.period.micros()
}

// A sample that's asked for in one of the device's slots lasts until its next slot has ended.
pub proof fn a_sample_lasts_until_the_next(plan: Plan, entry: Entry, slot: Size, asked_at: Int) {
  require plan.entries.has(entry), slot + 1 < Size.largest()
  require asked_at >= slot * plan.bus.slot.micros()

  claim (entry.next_slot(slot + 1) + 1) * plan.bus.slot.micros()
    <= asked_at + entry.device.deadline.micros()
}
