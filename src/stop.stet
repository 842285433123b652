// A signal reaches the tasks as a cancel, but by way of another thread. So a program that wakes
// from a pause can run its tasks before they hear of a signal that came long ago.
import sockets { Signals }
import tasks
import unix

const stop_signals: List<unix.SignalKind> = [:int, :term, :hup]

// How long the program has to end after a signal, before that kills it. A run needs this to be no
// less than a write to its log may take.
const grace = 1m

pub port Stop = Watch { level }

// The level of `Signals` that catches a stop, or none if there isn't one.
pub data Watch { caught_at: Int? = none }

fn Watch.level(self) -> Int? { @caught_at }

// Returns whether the task is canceled, or a signal has come that will cancel it. It doesn't wait.
pub fn has_come() -> Bool {
  claim if Signals.received returned :ok(_) { result }
  claim after Stop.level returned some(level) { Signals.received(level, 0) called }

  (Stop.level() is some(level) and Signals.received(level, 0) is :ok(_)) or tasks.is_canceled()
}

// Runs `work`, and cancels it at a signal to stop. Returns its result, or fails as it does.
pub fn until_signal<R, E: Copy>(work: fn(Watch) -> R fails E) -> R {
  // A failure that passed through this call after a signal would lose its exit code to the signal.
  (outcome, _) = sockets.until_signal(stop_signals, grace, () => run_watched(work))
  match take outcome {
    :done(value) => value
    :failed(failure) => fail failure
  }
}

type Outcome<R, E> = done(R) | failed(E)

fn run_watched<R, E: Copy>(work: fn(Watch) -> R fails E) -> Outcome<R, E> {
  watch = start_watch()
  outcome = Outcome<R, E>.done(work(watch)) catch failure { :failed(failure) }
  if watch.caught_at is some(level) { _ = Signals.release(level, false) }
  outcome
}

// `receive_signals` won't do, since it also catches a signal that was ignored at the start.
fn start_watch() -> Watch {
  :held(level, _) = Signals.catch(stop_signals, false, grace.ms()) else return Watch {}
  Watch { caught_at: level }
}
