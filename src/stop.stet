// A stop comes from a signal, from the end of `--for` or from another task's failure. Each cancels
// the tasks that poll or probe, which then end by failing with Stopped. They call:
// - `check` around a wait, to give up at once.
// - `check_before_request` just before they send, where a stop must never be missed.
// - `is_under_way` if they still have something to finish, and so can't give up yet.
import sockets { Signals }
import tasks
import unix

const stop_signals: List<unix.SignalKind> = [:int, :term, :hup]

// How long the program has to end after a signal, before that kills it. A run needs this to be no
// less than a write to its log may take.
const grace = 1m

pub data Stopped {}

// The number by which `Signals` knows a catcher of signals. It calls that a level.
pub type CatcherId = Int

pub port Stop = Watch { signal_catcher }

// It has no catcher if signals can't be caught.
pub data Watch { catcher: CatcherId? = none }

fn Watch.signal_catcher(self) -> CatcherId? { @catcher }

// Returns whether a stop has reached this task.
pub fn is_under_way() -> Bool { tasks.is_canceled() }

pub fn check() {
  if is_under_way() { fail Stopped {} }
}

// Also fails at a signal that hasn't reached this task yet. A signal's cancel comes by way of
// another thread, so a program that wakes from a pause can run its tasks before they hear of it.
pub fn check_before_request() {
  claim if Signals.received returned :ok(_) { fails }
  claim after Stop.signal_catcher returned some(catcher) { Signals.received(catcher, ms: 0) called }

  if Stop.signal_catcher() is some(catcher) and Signals.received(catcher, ms: 0) is :ok(_) {
    fail Stopped {}
  }

  check()
}

// Runs `work`, and cancels it at a signal to stop. Returns its result, or fails as it does.
pub fn until_signal<R, E: Copy>(work: fn(Watch) -> R fails E) -> R {
  // A failure that passed through this call after a signal would lose its exit code to the signal.
  (outcome, _) = sockets.until_signal(stop_signals, grace, () => run_watched(work))
  match take outcome {
    :done(value) => value
    :failed(failure) => fail failure
  }
}

type Outcome<R, E> = done(R) | failed(E)

fn run_watched<R, E: Copy>(work: fn(Watch) -> R fails E) -> Outcome<R, E> {
  watch = start_watch()
  outcome = Outcome<R, E>.done(work(watch)) catch failure { :failed(failure) }

  // With `failed`, the signal would take the place of any exit code but 0.
  if watch.catcher is some(catcher) { _ = Signals.release(catcher, failed: false) }
  outcome
}

// `receive_signals` won't do, since it also catches a signal that was ignored at the start.
fn start_watch() -> Watch {
  // A muted signal wouldn't go on to `sockets.until_signal`, which cancels the tasks.
  :held(catcher, _) = Signals.catch(stop_signals, mutes: false, ms: grace.ms()) else return Watch {}
  Watch { catcher }
}
