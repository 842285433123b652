import ./slot_table { AnswerTime }

const bus = Bus { slot: 10ms, budget: 40, baud: 115_200 }

fn device(name: Str, period: Duration, deadline: Duration) -> Device {
  Device { name, address: 1, period, reply_size: 11, deadline }
}

fn gap_for(period: Duration, deadline: Duration) -> Int {
  longest_gap(device("a", period, deadline), bus)
}

test gap_for {
  10ms, 20ms   => 1
  100ms, 1s    => 10
  109ms, 1s    => 10
  100ms, 110ms => 10
  100ms, 109ms => 9
  1s, 100ms    => 9
}

// Proposes two devices of 21 bytes, with gaps of 2 and 4.
fn propose(first_of_a: Int, first_of_b: Int) -> Plan {
  (a, b) = (device("a", 20ms, 1s), device("b", 40ms, 1s))
  entries = [
    Entry { device: a, gap: 2, first: first_of_a },
    Entry { device: b, gap: 4, first: first_of_b },
  ]
  check(Table { bus, devices: [a, b] }, entries, 4)
}

test "a proposal that fits is a plan, which repeats" {
  plan = propose(0, 3)
  for slot, load in [21, 0, 21, 21, 21, 0, 21, 21] { expect plan.load(slot).bytes == load }
}

test "a proposal that doesn't fit is refused, even for the cycle's last slot" {
  expect propose(1, 3) fails Overflow {
    slot: 3,
    bytes: 42,
    budget: 40,
    time: none,
    names: ["a", "b"],
  }
}

// Proposes a slot for each list of sizes on the wire. A byte takes 0.1 ms.
fn propose_slots(slots: [List<Int>], answer: AnswerTime? = none) -> Plan {
  var entries = List<Entry>()
  for first, sizes in slots {
    for bytes in sizes {
      sized = Device {
        ..device("{bytes}", 1s, 2s),
        reply_size: bytes - 10,
        answer: answer else 1ms,
      }

      entries.push(Entry { device: sized, gap: slots.size, first })
    }
  }

  devices = entries.map(entry => entry.device)
  slow_bus = Bus { slot: 10ms, budget: 95, baud: 100_000 }
  check(
    Table { bus: slow_bus, devices, sets_answer_times: answer is not none },
    entries,
    slots.size,
  )
}

test "a slot has to leave 1 ms for each of its polls, unless it's empty" {
  expect propose_slots([[90], [], [40, 40], [20, 20, 30]]).cycle == 4
  expect propose_slots([[90], [], [40, 41]]) fails Overflow { slot: 2, names: ["40", "41"], .. }
}

test "a refusal names a slot that's over the budget, or else the one with the least time" {
  expect propose_slots([[91], [30, 30, 25], [40, 41]]) fails Overflow { slot: 1, bytes: 85, .. }
  expect propose_slots([[30, 30, 35], [96]]) fails Overflow { slot: 1, bytes: 96, .. }
}

test "a slot fits if its bytes and its answer times take no more than its length" {
  expect propose_slots([[70], [], [20, 20]], answer: 3ms).cycle == 3
  expect propose_slots([[70], [], [20, 21]], answer: 3ms) fails Overflow {
    slot: 2,
    time: some(10_100us),
    ..,
  }
}

test "with answer times, a refusal names the slot that needs the most time" {
  // The first is shorter of time for each poll, and the second in all.
  slots: List<List<Int>> = [[95], [25, 25, 26], [26, 25, 25]]
  expect propose_slots(slots) fails Overflow { slot: 0, .. }
  expect propose_slots(slots, answer: 1ms) fails Overflow { slot: 1, time: some(10_600us), .. }
  expect propose_slots([[11, 11], [96]], answer: 1h) fails Overflow { slot: 1, time: none, .. }
}

test "a device's next slot may be this one" {
  entry = Entry { device: device("a", 1s, 2s), gap: 3, first: 1 }
  for from, next in [1, 1, 4, 4, 4, 7] { expect entry.next_slot(from) == next }
}
