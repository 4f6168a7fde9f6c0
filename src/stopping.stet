// What signals do while the game has the screen. `play` in main.stet has the order of leaving.
//
// A program that catches a signal should still end by it, so that its shell knows why it stopped.
// `Signals.exit_with_signal` arranges that for when main returns or the program quits. Each of the
// three functions here calls it, since each can catch a signal that the other two never see.
import sockets
import tasks
import terminal
import unix

// How long the program has to finish after a signal such as SIGTERM.
const time_to_stop = 5s

// These are the signals that the runtime counts as requests to stop, and so the only ones that
// ignore_signals can hold off. SIGXCPU is the system's request, when a CPU limit has run out.
const stop_requests: List<unix.SignalKind> = [:term, :int, :hup, :quit, :xcpu]

// These end a program too. So do SIGPWR and the real-time signals, but a Mac doesn't have those,
// and asking for one that can't be caught would stop the game from starting.
const other_signals: List<unix.SignalKind> = [:usr1, :usr2, :alrm, :vtalrm, :prof]

// Takes over the terminal, runs `work`, and puts the terminal back. A signal cancels `work`.
pub fn on_full_screen<R: Plain>(work: fn(terminal.Screen) -> R) -> R {
  (outcome, received) =
    terminal.full_screen(time_to_stop, screen => until_signal(() => work(screen)))

  // Only full_screen sees a signal that comes as the screen is taken or given back. That's also
  // where it may find that the terminal has closed, before the SIGHUP has arrived.
  if received is some(signal) { Signals.exit_with_signal(signal) }
  outcome
}

// Cancels `work` at the first signal. Later ones don't hurry it.
fn until_signal<R: Owned>(work: fn() -> R) -> R {
  // full_screen mustn't see SIGINT, since it ends the program at once at a second one.
  sockets.ignore_signals([:int], () => {
    sockets.receive_signals(stop_requests + other_signals, signals => {
      tasks.cancel_when(work, () => {
        // full_screen may cancel this wait for the very signal that it's waiting for.
        received = signals.next() else as_cleanup(() => signals.next(wait: 0s))

        // This can't be left to on_full_screen, which only hears of SIGTERM, SIGHUP and SIGQUIT,
        // and doesn't get that far if the terminal has hung.
        if received is some(signal) { Signals.exit_with_signal(signal) }
      })
    })
  })
}

// Puts off any new request to stop until `work` is done, however long that takes. Returns whether
// one came. Call it inside on_full_screen.
pub fn hold_off(work: fn()) -> Bool {
  received = sockets.ignore_signals(stop_requests, () => {
    sockets.receive_signals(stop_requests, signals => {
      work()
      signals.next(wait: 0s)
    })
  })

  // The other two were kept from seeing this one, so that time_to_stop didn't start during `work`.
  if received is some(signal) { Signals.exit_with_signal(signal) }
  received is not none
}
