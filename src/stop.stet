// A signal reaches the tasks as a cancel, but by way of another thread. So a program that wakes
// from a pause can run its tasks before they hear of a signal that came long ago.
import sockets { Signals }
import tasks
import unix

const stop_signals: List<unix.SignalKind> = [:int, :term, :hup]

pub port Stop = Watch { level }

// The level of `Signals` that catches a stop, or none if there isn't one.
pub data Watch { caught_at: Int? = none }

fn Watch.level(self) -> Int? { @caught_at }

// Returns whether the task is canceled, or a signal has come that will cancel it. It doesn't wait.
pub fn has_come() -> Bool {
  claim if Signals.received returned :ok(_) { result }
  claim after Stop.level returned some(level) { Signals.received(level, 0) called }

  (Stop.level() is some(level) and Signals.received(level, 0) is :ok(_)) or tasks.is_canceled()
}

// Runs `work`, and cancels it at a signal to stop, after which it has `grace` to end.
pub fn until_signal(grace: Duration, work: fn(Watch)) {
  _ = sockets.until_signal(stop_signals, grace, () => {
    watch = start_watch(grace)
    work(watch)
    if watch.caught_at is some(level) { _ = Signals.release(level, false) }
  })
}

// `receive_signals` won't do, since it also catches a signal that was ignored at the start.
fn start_watch(grace: Duration) -> Watch {
  :held(level, _) = Signals.catch(stop_signals, false, grace.ms()) else return Watch {}
  Watch { caught_at: level }
}
