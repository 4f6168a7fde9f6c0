// Retries a run's first vase from its closing film in the built program, PROGRAM, and checks that
// the try which was taken back isn't saved.
import ./window { Window }

fn main() {
  var game = Window.open_game("retried")
  game.wait_for("Seed 24")
  game.press("n\r\r\r")
  game.wait_for("Lives 7  Points 33")
  game.wait_for("Enter skip  r retry for a life")
  game.press("r")
  game.wait_for("Lives 6  Points 0")
  game.wait_for("READY")
  game.quit()

  var next = Window.open_game("retried")
  next.wait_for("Enter start  q quit")
  if next.shows("Best score") { panic("a run with no finished vase was saved") }
  next.quit()
}
