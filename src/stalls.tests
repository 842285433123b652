// Polling on a machine that's held up.
import random
import system { FakeLog }
import ./sample_rigs { Instruments, Millis, describe, full_bus, noisy_trial, tightest_table }
import ./slot_table
import ./stop { Stop, Watch }
import ./trial { Trial }

with Log = FakeLog.new(), Stop = Watch {}

type Stalls = List<(Millis, Millis)> where it.size <= 3

// The slots that the records say the device missed.
fn missed_slots(device: Str, gap: Int) -> List<Int> {
  Log.lines.flat_map(line => {
    rest = line.strip_prefix("warn: poll missed device=\"{device}\" slot=") else return List<Int>()
    (first, count) = rest.cut_text(" count=")
    (some(slot), some(polls)) = (first.to_int(), count?.to_int()) else panic("numbers")
    List.filled_by(polls, i => slot + i * gap)
  })
}

test "after the master is held up, it keeps to the budget and owns up to the gap" {
  given = slot_table.parse(full_bus)
  stalls = [(1ms * each(200, 215, 260), 1ms * each(500, 540, 585))]
  outcome = Trial { given, stalls }.poll(1500ms, checking: :wire)
  outcome.expect_true_samples(arrived_by: 1500ms)
  for device in given.devices { expect outcome.story(device.name).replace(".", "") == "SR" }
  expect Log.lines.any(line => line.starts_with("warn: poll missed"))
}

test "every poll of a long stall is reported as missed" {
  text = "slot 100ms\nbudget 11\nbaud 9600\ndevice a address=0 period=200ms reply=1 deadline=1h"

  // The stall comes either during a poll or between two.
  _ = Trial { given: slot_table.parse(text), stalls: [(each(205ms, 250ms), 900ms)] }.poll(2s)
  expect missed_slots("a", gap: 2) == [4, 6, 8, 10]
}

test "whatever the stalls, each planned poll is either sent or reported as missed" (
  instruments: Instruments,
  stalls: Stalls,
) {
  held_up = stalls.map(((at, length)) => (1ms * at, 1ms * length))
  outcome = Trial { given: tightest_table(describe(instruments).0), stalls: held_up }.poll(6999ms)
  for entry in outcome.planned.entries {
    sent = outcome.requests
      .filter(request => request.address == entry.device.address)
      .map(request => outcome.slot(request))
    own = List.filled_by(70, slot => slot).filter(slot => slot % entry.gap == entry.first)
    expect (sent + missed_slots(entry.device.name, entry.gap)).sorted() == own
  }
}

test "whatever the stalls, retries keep to the budget, and only follow a timeout" (
  instruments: Instruments,
  stalls: Stalls,
  seed: u16,
) {
  var rng = random.new(u64(seed))
  held_up = stalls.map(((at, length)) => (1ms * at, 1ms * (length / 5)))
  trial = Trial { ..noisy_trial(instruments, edit rng), stalls: held_up }
  outcome = trial.poll(2s, checking: :wire)
  outcome.expect_true_samples()
  outcome.expect_lawful_retries()
}
