// Sits through a run's first vase in the built program, PROGRAM, and checks that it's really saved.
import ./window { Window }

fn main() {
  var game = Window.open_game("scores")
  game.wait_for("Seed 24")
  game.press("n\r\r\r")
  game.wait_for("Too late! A costs 1 life.")
  game.wait_for("Lives 7  Points 33")
  game.quit()

  var next = Window.open_game("scores")
  next.wait_for("Best score 33")
  next.quit()
}
