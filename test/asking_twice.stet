// Presses Ctrl-C while the built program, PROGRAM, waits to save on leaving. Only a real terminal
// turns that key into a signal, and holds back a warning until the screen has gone.
import io
import tasks
import ./other_game
import ./window { Window }

fn leave_twice(folder: Path, busy_for: Duration) -> Window {
  io.make_folders(folder)
  scores: Path = "{folder}/scores"
  var game = Window.open_game(scores)
  game.wait_for("Seed 24")
  game.press("n\r\r\r")
  game.wait_for("Too late! A costs 1 life.")
  game.wait_for("You saved 33%")

  turn = other_game.take_turn(folder)
  game.press("q")
  _ = tasks.sleep(300ms)
  game.press("\x03")
  _ = tasks.sleep(busy_for)
  turn.close()
  game.read_to_end()
  game
}

fn main() {
  _ = tasks.all(
    () => {
      game = leave_twice("in_time", 1s)
      if game.shows("unbreak:") or io.read_text("in_time/scores") != "33 1 24\n" {
        panic("the run wasn't saved")
      }
    },
    () => {
      game = leave_twice("late", 6s)
      if io.exists("late/scores") { panic("the save didn't give up") }
      if not game.shows("wasn't saved (points 33, vases 1, seed 24)") {
        panic("there's no warning")
      }
    },
  )
}
