// Stops the built program, PROGRAM, by Ctrl-Z in a run's second rewind, and then resumes it or
// kills it from the shell. The simulated machine can't suspend a game.
import tasks
import ./window { Window }

// Leaves the game stopped for long enough that a rewind would have cost a life.
fn stopped_game(scores: Str) -> Window {
  var shell = Window.open("bash --norc +o history -i")
  shell.press("\"$PROGRAM\" --seed 24 --scores {scores}\r")
  shell.wait_for("Seed 24")
  shell.press("n\r\r\r")
  shell.wait_for("Lives 7  Points 33")
  shell.press("\r\r\r\r")
  shell.wait_for("<< REWIND")
  _ = tasks.sleep(2s)
  shell.press("\x1a")
  shell.wait_for("Stopped")
  _ = tasks.sleep(20s)
  if shell.shows("Vase 2 of 5") { panic("the shell's screen isn't back") }
  shell.press("test -e {scores}; echo missing $?\r")
  shell.wait_for("missing 1")
  shell
}

fn expect_saved(edit shell: Window, scores: Str) {
  shell.press("for _ in 1 2 3 4 5; do test -e {scores} || sleep 1; done\r")
  shell.press("echo \"<$(cat {scores})>\"\r")
  shell.wait_for("<33 1 24>")
}

fn main() {
  _ = tasks.all(
    () => {
      var shell = stopped_game("resumed")
      shell.press("fg; echo status $?\r")
      shell.wait_for("<< REWIND")
      if not shell.shows("Lives 7  Points 33") { panic("the rewind went on while it was stopped") }
      shell.press("q")
      shell.wait_for("status 0")
      expect_saved(edit shell, "resumed")
    },
    () => {
      var shell = stopped_game("killed")
      shell.press("kill %1\r")
      expect_saved(edit shell, "killed")
    },
  )
}
