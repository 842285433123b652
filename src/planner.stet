// Searches for a plan. It only proposes, and `plan.check` decides.
import ./frame
import ./plan { Entry, Plan, SlotCount, max_cycle }
import ./slot_table { Table }

// Returns a plan, or fails with a `plan.Overflow`. Packing is a hard problem, so each search gives
// up once it has looked at `effort` slots.
pub fn make_plan(given: Table, effort: Int = 10_000_000) -> Plan {
  claim if succeeds {
    result.bus == given.bus and result.entries.size == given.devices.size
  }

  claim if succeeds {
    every i in 0..given.devices.size { result.entries[i].device == given.devices[i] }
  }

  claim if fails plan.Overflow(overflow) { overflow.is_real(given.bus) }

  longest =
    given.devices.map(device => SlotCount(min(plan.longest_gap(device, given.bus), max_cycle)))
  layout = best_layout(given, longest, effort)
  plan.check(given, layout.entries, layout.cycle)
}

// Returns the first layout that fits, trying the gaps that were asked for before shorter ones. If
// none does, returns the one that came closest.
fn best_layout(given: Table, longest: [SlotCount], effort: Int) -> Layout {
  var misses = List<Layout>()
  for gaps in [copy longest, round_gaps(longest), nested_gaps(longest)] {
    empty = Layout.new(given, gaps) else continue
    for order in [empty.largest_first(), empty.fastest_first()] {
      layout = empty.spread(order)
      if layout.peak() <= given.bus.budget { return layout }
      misses.push(layout)
    }

    var search = Search { layout: empty, budget: given.bus.budget, effort_left: effort }
    if search.place_all(empty.largest_first()) { return search.layout }
  }

  misses.min_by(layout => layout.peak()) else panic("rounded gaps always have a layout")
}

// Returns how many slots pass before these gaps repeat, or none if that's too many.
fn cycle_of(gaps: [SlotCount]) -> SlotCount? {
  var cycle: SlotCount = 1
  for gap in gaps { cycle = try SlotCount.of(cycle / cycle.gcd(gap) * gap) }
  cycle
}

// It's 2^6 * 3^2 * 5^3, so most of the numbers that people choose divide it.
const round_cycle = 72_000

// Shortens each gap to one that divides `round_cycle`.
fn round_gaps(longest: [SlotCount]) -> List<SlotCount> {
  longest.map(limit => {
    var gap = limit
    while round_cycle % gap != 0 { gap -= 1 }
    gap
  })
}

// Shortens the gaps so that each divides the longer ones. That costs extra polls, but gaps with no
// common factor, such as 2 and 3, meet in some slot wherever they start.
fn nested_gaps(longest: [SlotCount]) -> List<SlotCount> {
  rising = longest.sorted()
  shortest = rising.first() else return []
  var best = Map<Int, SlotCount>(), fewest_polls = F64.infinity()
  for base in shortest / 2 + 1..=shortest {
    var gaps = Map<Int, SlotCount>(), gap = base, polls = 0.0
    for limit in rising {
      gap = limit / gap * gap
      gaps[limit] = gap
      polls += 1.0 / F64(gap)
    }

    if polls < fewest_polls { (best, fewest_polls) = (gaps, polls) }
  }

  longest.map(limit => best[limit])
}

// Entries whose gaps are settled, and the bytes in each slot from those that have been placed.
type Layout { entries: List<Entry>, cycle: SlotCount, loads: List<Int> }

fn Layout.new(given: Table, gaps: [SlotCount]) -> Layout? {
  cycle = try cycle_of(gaps)
  Layout {
    entries: List.filled_by(gaps.size, i => Entry {
      device: given.devices[i],
      gap: gaps[i],
      first: 0,
    }),
    cycle,
    loads: List.filled(cycle, 0),
  }
}

fn Layout.bytes(self, index: Int) -> Int { frame.poll_bytes(@entries[index].device) }

// For each first slot that the entry could have, returns the fullest slot that it would join.
fn Layout.peaks(self, index: Int) -> List<Int> {
  gap = @entries[index].gap
  var peaks = List.filled(gap, 0)
  for slot, load in @loads { peaks[slot % gap] = max(peaks[slot % gap], load) }
  peaks
}

fn Layout.place(edit self, index: Int, first: Int) {
  @entries[index].first = first
  @add_load(index, @bytes(index))
}

fn Layout.take_back(edit self, index: Int) { @add_load(index, -@bytes(index)) }

fn Layout.add_load(edit self, index: Int, bytes: Int) {
  entry = @entries[index]
  for slot in entry.first..@cycle by entry.gap { @loads[slot] += bytes }
}

fn Layout.peak(self) -> Int { @loads.max() else panic("a cycle has at least one slot") }

fn Layout.largest_first(self) -> List<Int> {
  List.filled_by(@entries.size, i => i).sorted_by(i => (-@bytes(i), @entries[i].gap))
}

fn Layout.fastest_first(self) -> List<Int> {
  List.filled_by(@entries.size, i => i).sorted_by(i => (@entries[i].gap, -@bytes(i)))
}

// Puts each entry in turn where there's most room.
fn Layout.spread(self, order: [Int]) -> Layout {
  var layout = self
  for index in order {
    first = layout.peaks(index).find_min_by(peak => peak) else panic("a gap is at least one slot")
    layout.place(index, first)
  }

  layout
}

// Tries every placement, for a tight table that spreading can't fit.
type Search { layout: Layout, budget: Int, effort_left: Int }

// Returns whether it placed all of these entries within the budget.
fn Search.place_all(edit self, waiting: [Int]) -> Bool {
  index = waiting.first() else return true
  @effort_left -= @layout.cycle
  room = @budget - @layout.bytes(index)
  for first, peak in @layout.peaks(index) {
    if peak > room { continue }
    if @effort_left < 0 { return false }
    @layout.place(index, first)
    if @place_all(waiting[1..]) { return true }
    @layout.take_back(index)
  }

  false
}
