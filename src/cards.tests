// What each card says.
import ./helpers/player
import ./screens { draw }

test "each of a run's cards is shown at any scale" {
  scale = each(1..7)
  var game = player.nine_lives(24)
  expect draw(game, scale).text().contains("NINE LIVES")
  for _ in 0..3 { player.sit_through(edit game) }
  for text in ["21 × night 1 = 21 points", "You made 79 points."] {
    game.go_on()
    expect draw(game, scale).text().contains(text)
  }
}
