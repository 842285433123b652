import random
import ./slot_table { Bus, Device }

// Each device is its period in slots and its bytes on the wire. No deadline is tight.
fn table_of(budget: Int, devices: [(Int, Int)], baud: Int = 1_000_000) -> Table {
  Table {
    bus: Bus { slot: 10ms, budget, baud },
    devices: List.filled_by(devices.size, i => Device {
      name: "d{i}",
      address: u8(i),
      period: 10ms * devices[i].0,
      reply_size: devices[i].1 - 10,
      deadline: 20ms * devices[i].0,
    }),
  }
}

fn gaps_in(made: Plan) -> List<Int> { made.entries.map(entry => Int(entry.gap)) }

test "devices that don't fit in one slot take turns" {
  made = make_plan(table_of(20, [(2, 20), (4, 20), (4, 20)]))
  expect made.cycle == 4 and gaps_in(made) == [2, 4, 4]
  for slot in 0..4 { expect made.load(slot).bytes == 20 }
}

test "one byte too many is refused, with the slot and its devices" {
  expect make_plan(table_of(30, [(1, 11), (2, 20), (2, 19)])) fails plan.Overflow {
    slot: 0,
    bytes: 31,
    budget: 30,
    time: none,
    names: ["d0", "d1"],
  }
}

test "a large, slow device gets a slot to itself" {
  made = make_plan(table_of(100, List.filled(20, (10, 14)) + [(100, 95)]))
  expect made.cycle == 100
}

test "periods that would take too long to repeat are shortened" {
  made = make_plan(table_of(100, [(97, 11), (101, 11), (103, 11), (8_640_000, 11)]))
  expect gaps_in(made) == [96, 100, 100, 72_000]
}

test "periods that would always meet are shortened, but only if they have to be" {
  expect gaps_in(make_plan(table_of(40, [(2, 20), (3, 20)]))) == [2, 3]
  expect gaps_in(make_plan(table_of(20, [(2, 20), (3, 20)]))) == [2, 2]
  expect gaps_in(make_plan(table_of(20, [(3, 20), (5, 20), (5, 20)]))) == [2, 4, 4]
}

test "fast devices go first if slow ones would leave them no room" {
  made = make_plan(table_of(21, [(2, 20), (4, 21), (4, 21)]))
  expect gaps_in(made) == [2, 4, 4]
}

test "a table that only fits one way is planned" {
  tight = table_of(66, [(2, 33), (2, 33), (2, 22), (2, 22), (2, 22)])
  expect make_plan(tight).load(each(0, 1)).bytes == 66
  expect make_plan(tight, effort: 0) fails plan.Overflow { bytes: 77, .. }
}

test "small devices don't crowd into one slot just because it has the fewest bytes" {
  made = make_plan(table_of(500, [(2, 400)] + List.filled(12, (2, 11))), effort: 0)
  expect made.load(0).polls == 4 and made.load(1).polls == 9
}

test "a table that only leaves time to answer one way is planned" {
  tight = table_of(99, [(2, 40), (2, 40), (2, 24), (2, 23), (2, 23)], baud: 100_000)
  made = make_plan(tight)
  expect made.load(0).bytes == 80 and made.load(1).bytes == 70
  expect make_plan(tight, effort: 0) fails plan.Overflow { bytes: 86, .. }
}

test "periods are shortened if their polls would meet with no time to answer" {
  expect gaps_in(make_plan(table_of(99, [(2, 40), (3, 40)], baud: 100_000))) == [2, 3]
  expect gaps_in(make_plan(table_of(99, [(2, 40), (3, 41)], baud: 100_000))) == [2, 2]
}

// Whether polls of these sizes are within the budget, and leave 1 ms each of a 10 ms slot.
fn is_allowed(sizes: [Int], budget: Int, baud: Int) -> Bool {
  sizes.sum() <= budget and sizes.sum() * 10 * 1000 <= (10 - sizes.size) * baud
}

// Whether the devices fit with their exact periods, beside these polls in a cycle of twelve slots.
fn can_fit(devices: [(Int, Int)], slots: [List<Int>], budget: Int, baud: Int) -> Bool {
  (period, bytes) = devices.first() else return slots.all(sizes => is_allowed(sizes, budget, baud))
  for first in 0..period {
    var next = copy slots
    for slot in first..12 by period { next[slot].push(bytes) }
    if can_fit(devices[1..], next, budget, baud) { return true }
  }

  false
}

const no_polls: List<List<Int>> = List.filled(12, [])

type ShortPeriod = Int where 1 <= it <= 4
type SmallTable = List<(ShortPeriod, Bytes)> where 1 <= it.size <= 5

test "a small table is accepted at the least budget that its periods allow" (small: SmallTable) {
  devices = small.map(((period, bytes)) => (Int(period), Int(bytes)))
  budgets = List.filled_by(201, budget => budget)
  least = budgets.partition_point(budget => not can_fit(devices, no_polls, budget, 1_000_000))
  expect gaps_in(make_plan(table_of(least, devices))) == devices.map(device => device.0)
}

test "a small table is accepted at the least speed that its periods and budget allow" (
  small: SmallTable,
  spare_bytes: u8,
) {
  devices = small.map(((period, bytes)) => (Int(period), Int(bytes)))
  counts = List.filled_by(401, count => count)
  budget =
    counts.partition_point(bytes => not can_fit(devices, no_polls, bytes, 1_000_000)) + spare_bytes
  baud = 1000
    * counts.partition_point(kilobaud => not can_fit(devices, no_polls, budget, kilobaud * 1000))
  expect gaps_in(make_plan(table_of(budget, devices, baud))) == devices.map(device => device.0)
}

test "a table that fits is still accepted if one device asks for less" {
  period = each(3..=12)
  made = make_plan(table_of(116, [(2, 32), (2, 21), (period, 64), (3, 66), (3, 62)]))
  if period == 5 { expect gaps_in(made) == [2, 2, 3, 3, 3] }
}

// The least budget that the planner accepts.
fn least_budget(devices: [(Int, Int)]) -> Int {
  1 + List.filled_by(devices.sum(device => device.1), i => i + 1).partition_point(budget => {
    _ = make_plan(table_of(budget, devices)) catch _ { return true }
    false
  })
}

// Generated tables are mostly too small for their periods to clash, so these are drawn evenly.
fn draw_devices(seed: Int, count: Int, max_period: Int) -> List<(Int, Int)> {
  var rng = random.new(u64(seed))
  List.filled_by(count, _ => (2 + rng.below(max_period - 1), 11 + rng.below(70)))
}

// Whether the devices fit at any gaps up to their periods, beside these bytes in sixty slots.
fn can_fit_somehow(devices: [(Int, Int)], slots: [Int], budget: Int) -> Bool {
  (period, bytes) = devices.first() else return true
  for gap in 1..=period {
    for first in 0..gap {
      var next = copy slots
      for slot in first..60 by gap { next[slot] += bytes }
      if next.all(load => load <= budget) and can_fit_somehow(devices[1..], next, budget) {
        return true
      }
    }
  }

  false
}

test "a small table is only refused if it fits at no gaps" {
  devices = draw_devices(each(0..100), 7, max_period: 6).sorted()
  least = least_budget(devices)
  expect can_fit_somehow(devices, List.filled(60, 0), least)
  expect not can_fit_somehow(devices, List.filled(60, 0), least - 1)
}

test "asking for any device less often never needs a larger budget" {
  devices = draw_devices(each(0..40), 10, max_period: 10)
  budget = least_budget(devices)
  for i in 0..devices.size {
    var slower = copy devices
    slower[i].0 += 1
    expect make_plan(table_of(budget, slower)) succeeds
  }
}

const three_slow_of_seven: List<(Int, Int)> = [
  (3, 26),
  (6, 42),
  (4, 18),
  (4, 22),
  (200, 26),
  (12_000, 42),
  (72_000, 26),
]

test "slow devices that were placed at short gaps are polled about as seldom as they asked" {
  made = make_plan(table_of(each(42, 48, 59), three_slow_of_seven))
  for i, gap in gaps_in(made) { expect gap * 2 > three_slow_of_seven[i].0 }
}

test "gaps are only capped if no other search finds a layout" {
  expect gaps_in(make_plan(table_of(44, three_slow_of_seven))) == [3, 6, 4, 3, 198, 11_880, 71_280]
}

// With 50 ms slots, the slow devices go from a second or two to between 10 s and an hour.
test "a small table keeps a plan however slow its slow devices get, and with any more budget" {
  set_time_limit(120s)
  seed = each(0..40)
  var rng = random.new(u64(seed))
  var devices = draw_devices(seed, 6 + rng.below(7), max_period: 10)
  slow_count = 1 + rng.below(devices.size / 2)
  for edit device in devices[..slow_count] { device.0 = 20 << rng.below(2) }
  least = least_budget(devices)

  for edit device in devices[..slow_count] { device.0 = (200 + rng.below(82)) << rng.below(9) }
  for budget in [least, least + 1 + rng.below(20)] {
    expect make_plan(table_of(budget, devices)) succeeds
  }
}

type Tenths = Int where 10 <= it <= 99
type Bytes = Int where 11 <= it <= 40
type Kilobaud = Int where 10 <= it <= 200
data Wish { period: Tenths, spare: Tenths, bytes: Bytes }
type Wishes = List<Wish> where 1 <= it.size <= 6

test "a table gets a plan that keeps the rules, or is told of an overflow" (
  wishes: Wishes,
  extra_budget: u8,
  speed: Kilobaud,
) {
  baud = each(speed * 1000, 1_000_000)
  budget = 11 + Int(extra_budget)
  devices = List.filled_by(wishes.size, i => Device {
    name: "{i}",
    address: u8(i),
    period: 1ms * wishes[i].period,
    reply_size: wishes[i].bytes - 10,
    deadline: 10ms + 1ms * wishes[i].spare,
  })

  given = Table { bus: Bus { slot: 10ms, budget, baud }, devices }
  made = make_plan(given, effort: 10_000) catch e {
    positions = e.names.map(name => name.to_int() else panic("a number"))
    expect positions == List.filled_by(wishes.size, i => i).filter(i => positions.has(i))
    named = positions.map(i => Int(wishes[i].bytes))
    expect e.bytes == named.sum() and not is_allowed(named, budget, baud)
    return
  }

  var last_polled = List.filled(devices.size, -1)
  for slot in 0..2 * made.cycle {
    var sizes = List<Int>()
    for i, entry in made.entries {
      expect 10ms * (slot - last_polled[i]) <= devices[i].period
      expect 10ms * (slot - last_polled[i] + 1) <= devices[i].deadline
      if entry.is_due(slot) {
        sizes.push(wishes[i].bytes)
        last_polled[i] = slot
      }
    }

    expect is_allowed(sizes, budget, baud)
  }
}

// Each device is its period in slots, its bytes and its answer time in milliseconds. A byte takes
// 0.1 ms, and a slot is 50 ms.
fn timed_table(budget: Int, devices: [(Int, Int, Int)]) -> Table {
  var text = "slot 50ms\nbudget {budget}\nbaud 100000\n"
  for i, (period, bytes, answer) in devices {
    text.add("device d{i} address={i} period={period * 50}ms reply={bytes - 10} deadline=1h ")
    text.add("answer={answer}ms\n")
  }

  slot_table.parse(text)
}

test "slow devices are spread out, even if they would fit in one slot" {
  made = make_plan(timed_table(400, [(2, 40, 1), (2, 12, 20), (2, 12, 20)]))
  expect made.entries[1].first != made.entries[2].first
}

test "the bytes are evened out instead if the budget needs that" {
  given = timed_table(100, [(2, 11, 20), (2, 11, 19), (2, 100, 1)])
  expect make_plan(given, effort: 0).load(0).bytes == 100
}

test "a table that only fits its answer times one way is planned" {
  tight = timed_table(400, [(2, 20, 22), (2, 20, 22), (2, 20, 14), (2, 20, 14), (2, 20, 14)])
  expect gaps_in(make_plan(tight)) == [2, 2, 2, 2, 2]
  expect make_plan(tight, effort: 0) fails plan.Overflow { time: some(56ms), .. }
}

test "a refusal for time is about the layout that came closest to fitting" {
  given = timed_table(400, [(2, 100, 1), (2, 20, 30), (2, 20, 30), (2, 20, 30)])
  expect make_plan(given) fails plan.Overflow { time: some(64ms), .. }
}

// Whether the devices fit at any gaps up to their periods, beside these bytes and tenths of a
// millisecond in twelve slots.
fn can_fit_in_time(devices: [(Int, Int, Int)], slots: [(Int, Int)], budget: Int) -> Bool {
  (period, bytes, answer) = devices.first() else return true
  for gap in 1..=period {
    for first in 0..gap {
      var next = copy slots
      for slot in first..12 by gap {
        next[slot] = (next[slot].0 + bytes, next[slot].1 + bytes + answer * 10)
      }

      fits = next.all(load => load.0 <= budget and load.1 <= 500)
      if fits and can_fit_in_time(devices[1..], next, budget) { return true }
    }
  }

  false
}

test "a small table with answer times is refused just if it fits at no gaps" {
  var rng = random.new(u64(each(0..300)))
  devices = List.filled_by(6, _ => (2 + rng.below(3), 11 + rng.below(70), 1 + rng.below(30)))
  budget = 90 + rng.below(100)
  can_be_planned = can_fit_in_time(devices, List.filled(12, (0, 0)), budget)
  given = timed_table(budget, devices)
  _ = make_plan(given) catch e {
    named = e.names.map(name => devices[name[1..].to_int() else panic("a number")])
    bytes = named.sum(device => device.1)
    time = 100us * named.sum(device => device.1 + device.2 * 10)
    expect not can_be_planned and e.bytes == bytes
    expect if bytes > budget { e.time is none } else { e.time == time and time > 50ms }
    return
  }

  expect can_be_planned
}
