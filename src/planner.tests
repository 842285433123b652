import ./slot_table { Bus, Device }

// Each device is its period in slots and its bytes on the wire. No deadline is tight.
fn table_of(budget: Int, devices: [(Int, Int)]) -> Table {
  Table {
    bus: Bus { slot: 10ms, budget, baud: 1_000_000 },
    devices: List.filled_by(devices.size, i => Device {
      name: "d{i}",
      address: u8(i),
      period: 10ms * devices[i].0,
      reply_size: devices[i].1 - 10,
      deadline: 20ms * devices[i].0,
    }),
  }
}

fn gaps_in(made: Plan) -> List<Int> { made.entries.map(entry => Int(entry.gap)) }

test "devices that don't fit in one slot take turns" {
  made = make_plan(table_of(20, [(2, 20), (4, 20), (4, 20)]))
  expect made.cycle == 4 and gaps_in(made) == [2, 4, 4]
  for slot in 0..4 { expect made.load(slot).bytes == 20 }
}

test "one byte too many is refused, with the slot and its devices" {
  expect make_plan(table_of(30, [(1, 11), (2, 20), (2, 19)])) fails plan.Overflow {
    slot: 0,
    bytes: 31,
    budget: 30,
    names: ["d0", "d1"],
  }
}

test "a large, slow device gets a slot to itself" {
  made = make_plan(table_of(100, List.filled(20, (10, 14)) + [(100, 95)]))
  expect made.cycle == 100
}

test "periods that would take too long to repeat are shortened" {
  made = make_plan(table_of(100, [(97, 11), (101, 11), (103, 11), (8_640_000, 11)]))
  expect gaps_in(made) == [96, 100, 100, 72_000]
}

test "periods that would always meet are shortened, but only if they have to be" {
  expect gaps_in(make_plan(table_of(40, [(2, 20), (3, 20)]))) == [2, 3]
  expect gaps_in(make_plan(table_of(20, [(2, 20), (3, 20)]))) == [2, 2]
  expect gaps_in(make_plan(table_of(20, [(3, 20), (5, 20), (5, 20)]))) == [2, 4, 4]
}

test "fast devices go first if slow ones would leave them no room" {
  made = make_plan(table_of(21, [(2, 20), (4, 21), (4, 21)]))
  expect gaps_in(made) == [2, 4, 4]
}

test "a table that only fits one way is planned" {
  tight = table_of(66, [(2, 33), (2, 33), (2, 22), (2, 22), (2, 22)])
  expect make_plan(tight).load(each(0, 1)).bytes == 66
  expect make_plan(tight, effort: 0) fails plan.Overflow { bytes: 77, .. }
}

// Whether the devices fit with their exact periods, beside these loads in a cycle of twelve slots.
fn can_fit(devices: [(Int, Int)], loads: [Int], budget: Int) -> Bool {
  (period, bytes) = devices.first() else return loads.all(load => load <= budget)
  for first in 0..period {
    next = List.filled_by(12, slot => loads[slot] + if slot % period == first { bytes } else { 0 })
    if can_fit(devices[1..], next, budget) { return true }
  }

  false
}

type ShortPeriod = Int where 1 <= it <= 4
type SmallTable = List<(ShortPeriod, Bytes)> where 1 <= it.size <= 5

test "a small table is accepted at the least budget that its periods allow" (small: SmallTable) {
  devices = small.map(((period, bytes)) => (Int(period), Int(bytes)))
  budgets = List.filled_by(201, budget => budget)
  least = budgets.partition_point(budget => not can_fit(devices, List.filled(12, 0), budget))
  expect gaps_in(make_plan(table_of(least, devices))) == devices.map(device => device.0)
}

type Tenths = Int where 10 <= it <= 99
type Bytes = Int where 11 <= it <= 40
data Wish { period: Tenths, spare: Tenths, bytes: Bytes }
type Wishes = List<Wish> where 1 <= it.size <= 6

test "a table gets a plan that keeps the rules, or is told of an overflow" (
  wishes: Wishes,
  extra_budget: u8,
) {
  budget = 11 + Int(extra_budget)
  devices = List.filled_by(wishes.size, i => Device {
    name: "{i}",
    address: u8(i),
    period: 1ms * wishes[i].period,
    reply_size: wishes[i].bytes - 10,
    deadline: 10ms + 1ms * wishes[i].spare,
  })

  given = Table { bus: Bus { slot: 10ms, budget, baud: 1_000_000 }, devices }
  made = make_plan(given, effort: 10_000) catch e {
    expect e.bytes > budget
    expect e.bytes == e.names.sum(name => wishes[name.to_int() else panic("a number")].bytes)
    return
  }

  var last_polled = List.filled(devices.size, -1)
  for slot in 0..2 * made.cycle {
    var bytes = 0
    for i, entry in made.entries {
      expect 10ms * (slot - last_polled[i]) <= devices[i].period
      expect 10ms * (slot - last_polled[i] + 1) <= devices[i].deadline
      if entry.is_due(slot) { (bytes, last_polled[i]) = (bytes + wishes[i].bytes, slot) }
    }

    expect bytes <= budget
  }
}
