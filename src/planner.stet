// Searches for a plan. It only proposes, and `plan.check` decides.
import ./frame
import ./plan { Entry, Plan, SlotCount, max_cycle }
import ./slot_table { Table }

// Returns a plan, or fails with a `plan.Overflow`.
pub fn make_plan(given: Table) -> Plan {
  claim if succeeds {
    result.bus == given.bus and result.entries.size == given.devices.size
  }

  claim if succeeds {
    every i in 0..given.devices.size { result.entries[i].device == given.devices[i] }
  }

  claim if fails plan.Overflow(overflow) { overflow.bytes > given.bus.budget }

  longest =
    given.devices.map(device => SlotCount(min(plan.longest_gap(device, given.bus), max_cycle)))
  gaps = if cycle_of(longest) is none { round_gaps(longest) } else { longest }
  var layout = Layout.new(given, gaps)
  layout.spread()
  plan.check(given, layout.entries, layout.cycle)
}

// Returns how many slots pass before these gaps repeat, or none if that's too many.
fn cycle_of(gaps: [SlotCount]) -> SlotCount? {
  var cycle: SlotCount = 1
  for gap in gaps { cycle = try SlotCount.of(cycle / cycle.gcd(gap) * gap) }
  cycle
}

// It's 2^6 * 3^2 * 5^3, so most of the numbers that people choose divide it.
const round_cycle = 72_000

// Shortens each gap to one that divides `round_cycle`.
fn round_gaps(longest: [SlotCount]) -> List<SlotCount> {
  longest.map(limit => {
    var gap = limit
    while round_cycle % gap != 0 { gap -= 1 }
    gap
  })
}

// Entries whose gaps are settled, and the bytes in each slot from those that have been placed.
type Layout { entries: List<Entry>, cycle: SlotCount, loads: List<Int> }

fn Layout.new(given: Table, gaps: [SlotCount]) -> Layout {
  cycle = cycle_of(gaps) else panic("the gaps were chosen to repeat soon enough")
  Layout {
    entries: List.filled_by(gaps.size, i => Entry {
      device: given.devices[i],
      gap: gaps[i],
      first: 0,
    }),
    cycle,
    loads: List.filled(cycle, 0),
  }
}

fn Layout.bytes(self, index: Int) -> Int { frame.poll_bytes(@entries[index].device) }

// For each first slot that the entry could have, returns the fullest slot that it would join.
fn Layout.peaks(self, index: Int) -> List<Int> {
  gap = @entries[index].gap
  var peaks = List.filled(gap, 0)
  for slot, load in @loads { peaks[slot % gap] = max(peaks[slot % gap], load) }
  peaks
}

fn Layout.place(edit self, index: Int, first: Int) {
  @entries[index].first = first
  bytes = @bytes(index)
  for slot in first..@cycle by @entries[index].gap { @loads[slot] += bytes }
}

// Puts each entry where there's most room, the largest first.
fn Layout.spread(edit self) {
  var order = List.filled_by(@entries.size, index => index)
  order.sort_by(index => (-@bytes(index), @entries[index].gap))
  for index in order {
    first = @peaks(index).find_min_by(peak => peak) else panic("a gap is at least one slot")
    @place(index, first)
  }
}
