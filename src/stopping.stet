// What signals do while the game has the screen. Call these inside terminal.full_screen.
import sockets
import tasks
import unix

const stop_requests: List<unix.SignalKind> = [:term, :int, :hup, :quit, :xcpu]

// These end a program too. So do some that only Linux has.
const other_signals: List<unix.SignalKind> = [:usr1, :usr2, :alrm, :vtalrm, :prof]

// Cancels `work` at a signal, and has the program end by that signal. Later ones don't hurry it.
pub fn until_signal<R: Owned>(work: fn() -> R) -> R {
  // full_screen mustn't see SIGINT, since it ends the program at once at a second one.
  sockets.ignore_signals([:int], () => {
    sockets.receive_signals(stop_requests + other_signals, signals => {
      tasks.cancel_when(work, () => {
        // full_screen may cancel this wait for the very signal that it's waiting for.
        received = signals.next() else as_cleanup(() => signals.next(wait: 0s))
        if received is some(signal) { Signals.exit_with_signal(signal) }
      })
    })
  })
}

// Puts off any new request to stop until `work` is done, however long that takes. Returns whether
// one came.
pub fn hold_off(work: fn()) -> Bool {
  received = sockets.ignore_signals(stop_requests, () => {
    sockets.receive_signals(stop_requests, signals => {
      work()
      signals.next(wait: 0s)
    })
  })

  if received is some(signal) { Signals.exit_with_signal(signal) }
  received is not none
}
