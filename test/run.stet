// Types into the built program, PROGRAM, on a terminal of its own, and checks what it draws.
//
// It sits through the first round in real time, without patting anything.
import settings
import ./window { Window }

fn main() {
  var game = Window.open(settings.program("PROGRAM") else panic("PROGRAM isn't set"))
  game.wait_for("UNBREAK THE VASE")
  game.press("\r")
  game.wait_for("A>")
  game.press("w")
  game.wait_for("Too late! A leaves a hole.")
  game.wait_for("% of the vase")
  game.quit()
}
