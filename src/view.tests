// What the keys do, and how the game keeps time and fits its window.
import ./helpers/player
import ./helpers/screen { Screen }
import ./room

test "the arrows, or a and d, move the cat" {
  (keys, x) = each(("\x1b[C", 46.0), ("d", 46.0), ("\x1b[D", 38.5), ("a", 38.5))
  var screen = Screen.new()
  screen.press(keys)
  screen.wait(5)
  expect screen.game.round.cat.x == x
}

test "Up or w leaps, and Space pats" {
  var screen = Screen.new()
  screen.press(each("\x1b[A ", "w "))
  screen.wait(1)
  expect screen.game.round.cat.feet_y() < room.floor_y and screen.game.round.cat.is_swiping()
}

test "p pauses, and r starts the round again" {
  var screen = Screen.new()
  start = screen.game.round
  screen.wait(3)
  screen.press("p")
  expect screen.text().contains("PAUSED") and screen.game.round != start
  screen.press("r")
  expect screen.text().contains("Move to start") and screen.game.round == start
}

test "Enter leads through every screen of a game, and back to the title" {
  var screen = Screen.new()
  for number in 1..=5 {
    expect screen.text().contains("Vase {number} of 5")
    while screen.game.phase is not :rewinding { screen.press("\r") }
    while screen.game.phase is :rewinding { screen.game.tick() }
    expect screen.text().contains("PLAY")
    screen.press("\r")
    expect screen.text().contains("{screen.game.round.repair.percent_saved()}% of the vase")
    screen.press("\r")
  }

  expect screen.text().contains("0 of 5 vases")
  screen.press("\r")
  expect screen.text().contains("UNBREAK THE VASE")
}

test "n does nothing once a game has begun" {
  for game in player.every_phase()[1..] {
    var screen = Screen.of(game)
    screen.press("n")
    expect screen.game == game
  }
}

test "with Caps Lock on, the cat still darts and leaps" {
  (key, x) = each(("D", 46.0), ("A", 38.5))
  var screen = Screen.ready(0, seed: 3)
  screen.press("{key}W")
  screen.wait(5)
  expect screen.game.round.cat.x == x and screen.game.round.cat.feet_y() < room.floor_y
}

test "with Caps Lock on, P pauses, R starts again and Q quits" {
  var screen = Screen.ready(0, seed: 3)
  screen.press("\rP")
  expect screen.text().lines()[0].ends_with("PAUSED")
  screen.press("R")
  expect screen.game.phase is :ready
  screen.session.resize(each((80, 24), (40, 10)))
  screen.press("Q")
  expect screen.session.has_quit()
}

test "on every screen, each capital does just what its small letter does" {
  size = each((80, 24), (40, 10))
  games = player.every_phase()
  expect games.size == 8
  for game in games {
    for letter in "abcdefghijklmnopqrstuvwxyz".chars {
      var small = Screen { session: ui.Session.new(size), game }
      var capital = Screen { session: ui.Session.new(size), game }
      small.press("{letter}")
      capital.press("{letter}".upper_ascii())
      expect capital.session.has_quit() == small.session.has_quit()
      expect capital.game == small.game
    }
  }
}

// The player in human.tests counts in ticks, so its pace is only human if this holds.
test "a second is thirty ticks, however many keys are pressed" {
  var screen = Screen.new(), expected = copy screen.game.round
  keys = each("", "w")
  for _ in 0..333 {
    screen.session.advance(3ms)
    screen.press(keys)
  }

  for _ in 0..30 { expected.tick() }
  expect screen.game.round.time() == expected.time()
}

test "time stands still while the window is too small" {
  var screen = Screen.new(each((79, 24), (80, 23)))
  start = screen.game.round.time()
  screen.wait(3)
  expect screen.text().contains("at least 80 by 24") and screen.game.round.time() == start
  screen.session.resize((80, 24))
  screen.wait(3)
  expect screen.text().contains("A>") and screen.game.round.time() < start
}

test "the picture is centered in the window, and doubles at 160 by 45" {
  (size, row, column) = each(((159, 45), 10, 40), ((160, 44), 10, 41), ((160, 45), 0, 1))
  var screen = Screen { session: ui.Session.new(size), game: Game.new(24) }
  expect screen.text().lines()[row] == "{" ".repeat(column)}Unbreak the Vase"
}

test "a screen of any size can be drawn" (columns: u8, rows: u8) {
  _ = Screen.new((Int(columns), Int(rows)))
}
