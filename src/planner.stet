// Searches for a plan. It only proposes, and `plan.check` decides.
import ./frame
import ./plan { Entry, Plan, SlotCount, max_cycle }
import ./slot_table { Bus, Device, Table }

// Returns a plan, or fails with a `plan.Overflow`. Packing is a hard problem, so each search gives
// up once it has looked at `effort` slots.
pub fn make_plan(given: Table, effort: Int = 10_000_000) -> Plan {
  claim if succeeds {
    result.bus == given.bus and result.entries.size == given.devices.size
  }

  claim if succeeds {
    every i in 0..given.devices.size { result.entries[i].device == given.devices[i] }
  }

  claim if fails plan.Overflow(overflow) { overflow.is_real(given.bus) }

  // A refusal lists the devices of its slot, in a layout of this table and in the table's order.
  claim if fails plan.Overflow(overflow) {
    any entries: List<Entry> {
      plan.is_layout_of(entries, given) and overflow.describes(given.bus, entries)
    }
  }

  longest =
    given.devices.map(device => SlotCount(min(plan.longest_gap(device, given.bus), max_cycle)))
  layout = best_layout(given, longest, effort)
  plan.check(given, layout.entries, layout.cycle())
}

// Returns the first layout that fits, trying the gaps that were asked for before shorter ones. If
// none does, returns the one that the refusal is to be about.
fn best_layout(given: Table, longest: [SlotCount], effort: Int) -> Layout {
  var misses = List<Layout>()
  for gaps in [copy longest, round_gaps(longest), nested_gaps(longest)] {
    if cycle_of(gaps) is none { continue }
    if spread_at_gaps(given, gaps, edit misses) is some(layout) { return layout }
    if search_at_gaps(given, gaps, effort) is some(layout) { return layout }
  }

  search_up_to_gaps(given, longest, effort)
    else search_capped_gaps(given, longest, effort)
    else closest_miss(given, misses)
}

// What to even out, best first. Time comes before bytes, since a slot's spare time is its devices'
// margin.
fn measures_for(given: Table) -> List<Measure> {
  if given.sets_answer_times { [:time, :bytes] } else { [:bytes] }
}

// Spreads the devices out in a few quick ways, and returns the first layout that fits. Those that
// don't are added to `misses`.
fn spread_at_gaps(given: Table, gaps: [SlotCount], edit misses: List<Layout>) -> Layout? {
  empty = Layout.new(given, gaps)
  for measure in measures_for(given) {
    for order in [empty.largest_first(measure), empty.fastest_first(measure)] {
      layout = empty.spread(order, measure)
      if layout.peak().fits(given.bus) { return layout }
      misses.push(layout)
    }
  }

  none
}

// Returns a layout that fits at just these gaps, or none if it finds none.
fn search_at_gaps(given: Table, gaps: [SlotCount], effort: Int) -> Layout? {
  var search = Search.at_gaps(given, gaps, effort)
  order = search.layout.largest_first(measures_for(given)[0])
  if search.place_all(order) { search.layout } else { none }
}

// Returns a layout that fits, at any gaps up to `longest`, or none if it finds none.
fn search_up_to_gaps(given: Table, longest: [SlotCount], effort: Int) -> Layout? {
  var search = Search.up_to_gaps(given, longest, effort)

  // Fast devices have the fewest choices, so a dead end among them is found early.
  order = search.layout.fastest_first(measures_for(given)[0])
  if search.place_all(order) { search.layout } else { none }
}

// A low cap makes a short search, and a high one lets more devices take turns in the same free
// slot.
const gap_caps: List<SlotCount> = [6, 8, 12, 16, 20, 24, 40, 60, 120]

// A slow device has thousands of gaps, each with a long cycle, so it can use up a search's effort
// at a single dead end. A layout that polls it more often serves as well, and is quicker to find.
fn search_capped_gaps(given: Table, longest: [SlotCount], effort: Int) -> Layout? {
  // A table that's refused may go through every cap, so each gets less than a whole search's
  // effort. That keeps a refusal to about a second.
  effort_for_each = effort / 2
  for cap in gap_caps {
    if longest.all(gap => gap <= cap) { break }
    capped = longest.map(gap => SlotCount(min(gap, cap)))
    if search_up_to_gaps(given, capped, effort_for_each) is some(layout) {
      return layout.stretched(longest)
    }
  }

  none
}

// Returns the layout that came closest to the budget. If the table sets answer times, all that are
// within the budget count as equally close, and a tie goes to the one that needs the least time.
fn closest_miss(given: Table, misses: [Layout]) -> Layout {
  closest = misses.min_by(layout => {
    peak = layout.peak()
    if given.sets_answer_times {
      (max(peak.bytes, given.bus.budget), peak.time)
    } else {
      (peak.bytes, 0)
    }
  })

  closest else panic("rounded gaps always have a layout")
}

// Returns how many slots pass before these gaps repeat, or none if that's too many.
fn cycle_of(gaps: [SlotCount]) -> SlotCount? {
  var cycle: SlotCount = 1
  for gap in gaps { cycle = try joint_cycle(cycle, gap) }
  cycle
}

fn joint_cycle(a: SlotCount, b: SlotCount) -> SlotCount? { SlotCount.of(a / a.gcd(b) * b) }

// It's 2^6 * 3^2 * 5^3, so most of the numbers that people choose divide it.
const round_cycle = 72_000

// Shortens each gap to one that divides `round_cycle`.
fn round_gaps(longest: [SlotCount]) -> List<SlotCount> {
  longest.map(limit => {
    var gap = limit
    while round_cycle % gap != 0 { gap -= 1 }
    gap
  })
}

// Shortens the gaps so that each divides the longer ones. That costs extra polls, but gaps with no
// common factor, such as 2 and 3, meet in some slot wherever they start.
fn nested_gaps(longest: [SlotCount]) -> List<SlotCount> {
  rising = longest.sorted()
  shortest = rising.first() else return []
  var best = Map<Int, SlotCount>(), fewest_polls = F64.infinity()
  for base in shortest / 2 + 1..=shortest {
    var gaps = Map<Int, SlotCount>(), gap = base, polls = 0.0
    for limit in rising {
      gap = limit / gap * gap
      gaps[limit] = gap
      polls += 1.0 / F64(gap)
    }

    if polls < fewest_polls { (best, fewest_polls) = (gaps, polls) }
  }

  longest.map(limit => best[limit])
}

// What some polls need of a slot: their bytes, and the time for those and for their answers. That's
// in milliseconds times the baud, so that it adds up with no rounding and no overflow.
data Need { bytes: Int = 0, time: Int = 0 }

fn Need.of(device: Device, bus: Bus) -> Need {
  bytes = Int(frame.poll_bytes(device))
  Need { bytes, time: bytes * 10 * 1000 + device.answer.ms() * bus.baud }
}

fn Need.plus(self, other: Need, count: Int = 1) -> Need {
  Need { bytes: @bytes + other.bytes * count, time: @time + other.time * count }
}

fn Need.raise_to(edit self, other: Need) {
  (@bytes, @time) = (max(@bytes, other.bytes), max(@time, other.time))
}

fn Need.fits(self, bus: Bus) -> Bool {
  @bytes <= bus.budget and @time <= bus.slot.micros() * bus.baud / 1000
}

// The part of a need that devices are sorted and spread by.
type Measure = bytes | time

fn Need.size(self, measure: Measure) -> Int {
  match measure {
    :bytes => @bytes
    :time => @time
  }
}

// The entries, and what those that have been placed need of each slot until they repeat.
type Layout { bus: Bus, entries: List<Entry>, loads: List<Need> = [Need {}] }

fn Layout.new(given: Table, gaps: [SlotCount]) -> Layout {
  Layout {
    bus: given.bus,
    entries: List.filled_by(gaps.size, i => Entry {
      device: given.devices[i],
      gap: gaps[i],
      first: 0,
    }),
  }
}

fn Layout.cycle(self) -> SlotCount { SlotCount(@loads.size) }

fn Layout.need(self, index: Int) -> Need { Need.of(@entries[index].device, @bus) }

// For each first slot that the entry could have, returns the most that its slots would then need.
// First slots that are `common` apart meet the same loads, so only the earliest is listed.
fn Layout.peaks(self, index: Int) -> List<Need> {
  (common, need) = (@entries[index].gap.gcd(@cycle()), @need(index))
  var peaks = List.filled(common, Need {})
  for slot, load in @loads { peaks[slot % common].raise_to(load.plus(need)) }
  peaks
}

fn Layout.place(edit self, index: Int, first: Int) {
  cycle = @cycle()
  longer = joint_cycle(cycle, @entries[index].gap) else panic("the gap was checked")
  for slot in cycle..longer { @loads.push(@loads[slot - cycle]) }
  @entries[index].first = first
  @add_load(index, 1)
}

// Undoes the latest `place`, before which the layout had that cycle.
fn Layout.take_back(edit self, index: Int, cycle: SlotCount) {
  @loads.truncate(cycle)
  @add_load(index, -1)
}

fn Layout.add_load(edit self, index: Int, count: Int) {
  (entry, need) = (@entries[index], @need(index))
  for slot in entry.first..@loads.size by entry.gap {
    @loads[slot] = @loads[slot].plus(need, count)
  }
}

// The most bytes and the most time that any slot needs.
fn Layout.peak(self) -> Need {
  var peak = Need {}
  for load in @loads { peak.raise_to(load) }
  peak
}

fn Layout.largest_first(self, measure: Measure) -> List<Int> {
  List.filled_by(@entries.size, i => i).sorted_by(i => (-@need(i).size(measure), @entries[i].gap))
}

fn Layout.fastest_first(self, measure: Measure) -> List<Int> {
  List.filled_by(@entries.size, i => i).sorted_by(i => (@entries[i].gap, -@need(i).size(measure)))
}

// Puts each entry in turn where the least is needed, preferring the places where it fits.
fn Layout.spread(self, order: [Int], measure: Measure) -> Layout {
  var layout = self
  for index in order {
    first = layout.peaks(index).find_min_by(peak => (not peak.fits(@bus), peak.size(measure)))
      else panic("a gap is at least one slot")
    layout.place(index, first)
  }

  layout
}

// Lengthens each gap towards its `longest`. A multiple of a gap uses only some of its slots, so the
// layout still fits. Short gaps go first, since a long one can leave the cycle no room to grow.
fn Layout.stretched(self, longest: [SlotCount]) -> Layout {
  var layout = self
  for index in List.filled_by(longest.size, i => i).sorted_by(i => longest[i]) {
    entry = @entries[index]
    var gap = longest[index] / entry.gap * entry.gap
    while joint_cycle(layout.cycle(), gap) is none { gap -= entry.gap }
    layout.add_load(index, -1)
    layout.entries[index].gap = gap
    layout.place(index, entry.first)
  }

  layout
}

// Tries every placement, for a tight table that spreading can't fit. Each entry may have any gap
// from its `longest` down to its `shortest`.
type Search {
  layout: Layout,
  shortest: List<SlotCount>,
  longest: List<SlotCount>,
  effort_left: Int,
}

fn Search.at_gaps(given: Table, gaps: [SlotCount], effort: Int) -> Search {
  Search { layout: Layout.new(given, gaps), shortest: gaps, longest: gaps, effort_left: effort }
}

// A gap that could be doubled needn't be tried, since the double uses only some of its slots.
fn Search.up_to_gaps(given: Table, longest: [SlotCount], effort: Int) -> Search {
  shortest = longest.map(limit => SlotCount(limit / 2 + 1))
  Search { layout: Layout.new(given, longest), shortest, longest, effort_left: effort }
}

// Returns whether it placed all of these entries so that they fit.
fn Search.place_all(edit self, waiting: [Int]) -> Bool {
  index = waiting.first() else return true
  cycle = @layout.cycle()
  for gap in reverse @shortest[index]..=@longest[index] {
    @effort_left -= cycle
    if @effort_left < 0 { return false }
    if joint_cycle(cycle, gap) is none { continue }
    @layout.entries[index] = Entry { ..@layout.entries[index], gap, first: 0 }
    for first, peak in @layout.peaks(index) {
      if not peak.fits(@layout.bus) { continue }
      if @effort_left < 0 { return false }
      @layout.place(index, first)
      if @place_all(waiting[1..]) { return true }
      @layout.take_back(index, cycle)
    }
  }

  false
}
