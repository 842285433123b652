import sockets { FakeSignals }
import system { FakeLog }
import ./bench { Silence }
import ./sample_log
import ./sample_rigs { Instruments, Millis, tightest_trial }
import ./slot_table
import ./trial { Trial }

with Log = FakeLog.new(), Stop = Watch {}

test "an answer that's on its way when the polling stops is logged" {
  text = "slot 1s\nbudget 11\nbaud 9600\ndevice a address=0 period=1s reply=1 deadline=2s"
  outcome = Trial { given: slot_table.parse(text), turnaround: 400ms }.poll(1200ms)
  expect outcome.events.map(event => event.what) == [:sample([0]), :sample([1])]
}

test "a stop waits for a silent device until its turn ends, but no more than 5 s" {
  (slot, stopped_by, timeouts) = each((3s, 3s, 1), (1h, 6s, 0))
  device = "device a address=0 period=1h reply=1 deadline=2h"
  given = slot_table.parse("slot {slot}\nbudget 11\nbaud 9600\n{device}")
  expect Trial { given, silences: [Silence { address: 0 }] }.poll(1s).took == stopped_by
  expect Log.lines.count(line => line.starts_with("warn: timeout")) == timeouts
}

test "wherever a stop comes, every answer is logged and nothing more is asked" (
  instruments: Instruments,
  stop: Millis,
) {
  outcome = tightest_trial(instruments).poll(1ms * stop)
  outcome.expect_true_samples()
  expect outcome.requests.all(request => request.sent_at <= 1ms * stop)
  expect outcome.took <= 1ms * stop + outcome.given.bus.slot
}

test "however late a signal's cancel comes, every answer is logged and nothing more is asked" (
  instruments: Instruments,
  stop: Millis,
  lag: Millis,
) with Signals = FakeSignals.new() {
  trial = Trial { ..tightest_trial(instruments), retry: each(false, true) }
  :held(catcher, _) =
    Signals.catch([:term], mutes: false, ms: 60_000) else panic("a fake catches it")
  Signals.after(1ms * stop, :term)
  outcome = with Stop = Watch { catcher } { trial.poll(1ms * (stop + lag)) }
  outcome.expect_true_samples()
  expect outcome.requests.all(request => request.sent_at < 1ms * stop)
  expect outcome.requests.is_empty() == (stop == 0)
}

test "a signal leaves time for the log's slowest write" { expect grace >= sample_log.write_limit }
