// What each card says.
import ./best { Entry, decoded }
import ./helpers/player
import ./helpers/screen { Screen }
import ./screens { draw }

test "the title shows the seed, and n leads by a card to the first night" {
  var screen = Screen { ..Screen.of(Game.new(24)), has_color: each(true, false) }
  expect screen.text().contains("Seed 24") and screen.text().contains("n for Nine Lives")
  screen.press(each("n", "N"))
  expect screen.text().contains("NINE LIVES") and screen.text().contains("Press Enter to begin.")
  expect screen.text().contains("r also works in the closing film and on the score card.")
  screen.press("\r\r")
  expect screen.line(0) == "Night 1 Vase 1 of 5: The kitchen jug Lives 9 Points 0 READY"
}

test "the first card explains the marks, and the pat in mid-leap" {
  var screen = Screen.ready(0, seed: 3)
  expect screen.text().contains(each("[ ]", "! !", "half the vase", "pat in mid-leap"))
}

test "the ordinary game scores as ever, shows no lives, and ends with its seed" {
  var screen = Screen.of(Game.new(24))
  for percent in [33, 25, 21, 18, 12] {
    player.sit_through(edit screen.game)
    screen.press("\r")
    shown = screen.text().lower_ascii()
    expect shown.contains("saved {percent}%")
    expect not shown.contains("lives") and not shown.contains("points")
  }

  screen.press("\r")
  expect screen.text().contains("0 of 5 vases") and screen.text().contains("Seed 24")
}

test "a run's score card shows the sum, with clean paws only if they were" {
  (keys, sum) = each(("", "100 × night 1 × 2 = 200 points"), ("   ", "100 × night 1 = 100 points"))
  var screen = Screen.of(player.nine_lives(3))
  screen.press("\r\r{keys}")
  player.mend(edit screen.game)
  screen.press("\r")
  expect screen.text().contains(sum) and screen.text().contains("Clean paws") == keys.is_empty()
}

test "the last screen lists the five below the vases, and marks this run but not its twin" {
  var screen = Screen { ..Screen.of(player.lost_run()), has_color: each(true, false) }
  screen.game.note_ranked(decoded("15000 25 4294967295\n500 4 2\n79 3 24\n79 3 24\n60 2 8"), 3)
  screen.press("\r\r")
  expect screen.line(12) == "33% 25% 21%"
  rows = ["1 15000 25 4294967295", "2 500 4 2", "3 79 3 24", "4 79 3 24 < this run", "5 60 2 8"]
  for index, row in rows { expect screen.line(17 + index).ends_with(row) }
  expect not screen.text().contains("wasn't saved")
  screen.press("\r")
  expect screen.text().contains("Seed 25   Best score 15000")
}

test "a run that wasn't saved isn't listed, and doesn't become the best score" {
  var screen = Screen.of(player.lost_run())
  screen.game.note_unsaved(Entry { points: 79, vases: 3, seed: 24 }, "the disk is full")
  screen.press("\r\r")
  expect screen.text().contains("You made 79 points. This run wasn't saved.")
  expect not screen.text().contains("Best")
  screen.press("\r")
  expect screen.text().contains("Seed 25") and not screen.text().contains("Best")
}

test "each of a run's cards is shown at any scale" {
  scale = each(1..7)
  var game = player.nine_lives(24)
  expect draw(game, scale).text().contains("NINE LIVES")
  for _ in 0..3 { player.sit_through(edit game) }
  for text in ["21 × night 1 = 21 points", "You made 79 points."] {
    game.go_on()
    expect draw(game, scale).text().contains(text)
  }
}
