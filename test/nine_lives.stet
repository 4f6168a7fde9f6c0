// Sits through a run's first vase in the built program, PROGRAM, and checks that it's really saved.
import ./window { Window }

fn open_game() -> Window {
  program = Env.get("PROGRAM") else panic("PROGRAM isn't set")
  Window.open("{program} --seed 24 --scores scores")
}

fn main() {
  var game = open_game()
  game.wait_for("Seed 24")
  game.press("n\r\r\r")
  game.wait_for("Too late! A costs 1 life.")
  game.wait_for("Lives 7  Points 33")
  game.quit()

  var next = open_game()
  next.wait_for("Best score 33")
  next.quit()
}
