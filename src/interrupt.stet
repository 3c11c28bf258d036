// Ctrl-C, SIGTERM and SIGHUP, which all ask a run to stop.
import sockets
import tasks
import unix

const signals: List<unix.SignalKind> = [:int, :term, :hup]
const grace = 5s

// A way to ask whether one of the signals has come.
pub type Interrupt { level: Int }

// Runs `work`, and cancels it at a signal. The program then ends by that signal.
pub fn run_until_signal(work: fn(Interrupt?) -> u8) -> u8 {
  // Not `receive_signals`, which would catch a signal that was ignored at startup.
  :held(level, _) = Signals.catch(signals, false, grace.ms()) else return work(none)
  (exit_code, received) = sockets.until_signal(signals, grace, () => work(Interrupt { level }))
  noticed = Signals.release(level, false)
  if (received else noticed) is some(signal) { Signals.exit_with_signal(signal) }
  exit_code
}

// Returns false if this task is canceled, or a signal has come.
//
// A signal takes several turns to cancel a task, so after long work or a blocked write,
// `tasks.yield_now` would miss it.
pub fn may_go_on(interrupt: Interrupt?) -> Bool {
  if tasks.is_canceled() { return false }
  level = interrupt?.level else return true
  Signals.received(level, 0) is :quiet
}
