// Stops reading the terminal of the built program, PROGRAM, in a run's second rewind, and checks
// that each signal still ends it with the first vase saved.
import tasks
import unix
import ./window { Window }

fn hang_and_send(signal: unix.SignalKind) {
  scores: Path = "./{signal.name}"
  var game = Window.open_game(scores)
  game.wait_for("Seed 24")
  game.press("n\r\r\r")
  game.wait_for("Lives 7  Points 33")
  game.press("\r\r\r\r")
  game.wait_for("Vase 2 of 5")
  _ = tasks.sleep(15s)
  game.signal(signal)
  ending = game.wait_for_end()
  if ending != :killed(signal.number) { panic("after {signal}, it ended as {ending}") }

  var next = Window.open_game(scores)
  next.wait_for("Best score 33")
  next.quit()
}

fn main() {
  signals: List<unix.SignalKind> = [:term, :hup, :int, :quit]
  _ = tasks.map(signals, signal => hang_and_send(signal))
}
