// Tables and drawn instruments that the tests of polling, stops, stalls and retries share.
import random
import ./bench { Silence }
import ./planner
import ./slot_table { Table }
import ./trial { Trial }

// Every slot is full, and a byte takes 0.5 ms.
pub const full_bus = """
  slot 100ms
  budget 100
  baud 20000
  device a address=1 period=100ms reply=10 deadline=200ms
  device b address=2 period=100ms reply=20 deadline=250ms
  device c address=3 period=200ms reply=40 deadline=300ms
  device d address=4 period=1s    reply=40 deadline=300ms
  """

pub type Slots = Int where 1 <= it <= 4
pub type Millis = Int where 0 <= it <= 1500
pub type ReplySize = Int where 1 <= it <= 500
pub type Habit = answers | pauses(from: Millis, length: Millis) | is_dead
pub data Instrument { period: Slots, spare: Slots, reply_size: ReplySize, habit: Habit }
pub type Instruments = List<Instrument> where 1 <= it.size <= 6

// Returns the instruments' lines of a table with 100 ms slots, and when they're silent.
pub fn describe(instruments: [Instrument]) -> (Text, List<Silence>) {
  var text = "", silences = List<Silence>()
  for i, one in instruments {
    text.add("device d{i} address={i} reply={one.reply_size} ")
    text.add("period={one.period * 100}ms deadline={100 + one.spare * 100}ms\n")
    match one.habit {
      :answers => {}
      :pauses(from, length) =>
        silences.push(Silence { address: u8(i), from: 1ms * from, until: 1ms * (from + length) })
      :is_dead => silences.push(Silence { address: u8(i) })
    }
  }

  (text, silences)
}

// The instruments answer in 1 ms, on the tightest bus that has room for them.
pub fn tightest_trial(instruments: [Instrument]) -> Trial {
  (text, silences) = describe(instruments)
  Trial { given: tightest_table(text), silences, turnaround: 1ms }
}

// Gives the devices the least budget that's accepted, and a line on which that takes half a slot.
pub fn tightest_table(devices: Str) -> Table {
  budgets = List.filled_by(6 * 510, i => 11 + i)
  least = budgets.partition_point(budget => {
    _ = planner.make_plan(half_idle_table(devices, budget), effort: 0) catch _ { return true }
    false
  })

  half_idle_table(devices, budgets[least])
}

fn half_idle_table(devices: Str, budget: Int) -> Table {
  slot_table.parse("slot 100ms\nbudget {budget}\nbaud {budget * 200}\n{devices}")
}

// The table has room for the instruments in one slot. Their periods, deadlines and answer times are
// drawn too, so some slots have room for retries and others don't.
pub fn noisy_trial(instruments: [Instrument], edit rng: random.Rng) -> Trial {
  (lines, silences) = describe(instruments)
  var text = ""
  for line in lines.lines() { text.add("{line} answer={1 + rng.below(8)}ms\n") }
  budget = instruments.sum(one => one.reply_size + 10) + rng.below(2) * rng.below(1000)
  baud = budget * (200 + rng.below(800))
  given = slot_table.parse("slot 100ms\nbudget {budget}\nbaud {baud}\n{text}")
  Trial { given, retry: true, silences, damaged: drawn_damage(given, edit rng) }
}

// About one reply in three.
fn drawn_damage(given: Table, edit rng: random.Rng) -> List<(u8, u8)> {
  var damaged = List<(u8, u8)>()
  for device in given.devices {
    for sequence in 0..30 {
      if rng.below(3) == 0 { damaged.push((device.address, u8(sequence))) }
    }
  }

  damaged
}
