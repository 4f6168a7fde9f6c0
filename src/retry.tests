// When r is offered, and what a retry costs and keeps.
import ./game { Game }
import ./helpers/player
import ./helpers/screen { Screen }

// Starts the next rewind, pats nothing, and skips the film.
fn Screen.idle_to_card(edit self) {
  player.sit_through(edit @game)
  @press("\r")
}

fn Screen.offers_retry(edit self) -> Bool { @line(23).contains("r retry for a life") }

// This starts in the closing film, and ends on the score card.
fn Screen.expect_no_retry(edit self) {
  for keys in ["", "\r"] {
    @press(keys)
    before = copy @game
    @press("r")
    expect @game == before and not @line(23).contains("retry")
  }
}

test "all through a run, r is offered just when it works" {
  var game = player.nine_lives(24), offers = Set<Bool>(), late_offers = Set<Bool>()
  while game.phase is not :title {
    for keys in ["", "p"] {
      var screen = Screen.of(game)
      screen.press(keys)
      (before, is_offered) = (copy screen.game, screen.line(23).contains("r retry"))
      screen.press("r")
      expect is_offered == (screen.game != before)
      if game.phase is :rewinding { offers.add(is_offered) }
      if game.phase is :closing_film(_) | :score { late_offers.add(is_offered) }
    }

    if game.phase is :rewinding {
      for _ in 0..60 { game.tick() }
    } else {
      game.go_on()
    }
  }

  expect offers.size == 2 and late_offers.size == 2
}

test "r on a score card takes a life and that try's points, and the same accident is ready" {
  var screen = Screen.of(player.nine_lives(24))
  screen.press("\r\r")
  (first_tags, dealt) = (screen.tags(), copy screen.game.round)
  screen.idle_to_card()
  expect screen.line(0).ends_with("Lives 7 Points 33")
  expect screen.line(23) == "Enter go on r retry for a life q quit"
  screen.press("r")
  expect screen.line(0) == "Night 1 Vase 1 of 5: The kitchen jug Lives 6 Points 0 READY"
  expect screen.tags() == first_tags and screen.game.round == dealt
  screen.idle_to_card()
  expect screen.line(0).ends_with("Lives 4 Points 33")
  screen.press("\r")
  expect screen.line(0).starts_with("Night 1 Vase 2 of 5")
}

test "R works in the closing film, the new try can have clean paws, and a whole vase is final" {
  var screen = Screen.of(player.nine_lives(24))
  player.sit_through(edit screen.game)
  expect screen.offers_retry()
  screen.press("R")
  expect screen.line(0).ends_with("Lives 6 Points 0 READY")
  player.mend(edit screen.game)
  screen.expect_no_retry()
  expect screen.line(0).ends_with("Lives 7 Points 200")
}

test "each retry costs one life, on the card or in the rewind, and leaves nothing to record" {
  var screen = Screen.of(player.nine_lives(24))
  screen.idle_to_card()
  screen.press("r\rr")
  expect screen.line(0).ends_with("Lives 5 Points 0 READY")
  screen.idle_to_card()
  screen.press(each("r", "rrr"))  // A key that's held down pays once.
  expect screen.line(0).ends_with("Lives 2 Points 0 READY")
  expect screen.game.unrecorded_run() is none
}

test "the last life buys no retry in the film or on the card" {
  var screen = Screen.of(player.nine_lives(24))
  for _ in 0..2 {
    screen.idle_to_card()
    screen.press("r")
  }

  player.sit_through(edit screen.game)
  screen.expect_no_retry()
  expect screen.line(0).ends_with("Lives 1 Points 33")
}

test "a retry keeps the earlier vase's points, and the last screen has the retried vase once" {
  var screen = Screen.of(player.nine_lives(24))
  for _ in 0..2 { screen.idle_to_card() }
  expect screen.line(0).ends_with("Lives 4 Points 58")
  screen.press("r")
  expect screen.line(0).starts_with("Night 1 Vase 2 of 5")
  expect screen.line(0).ends_with("Lives 3 Points 33 READY")
  player.sit_through(edit screen.game)
  screen.expect_no_retry()
  expect screen.line(0).ends_with("Lives 0 Points 58")
  screen.press("\r")
  expect screen.line(12) == "33% 25%"
}

test "a retry of a night's last vase stays in that night" {
  var screen = Screen.of(player.nine_lives(24))
  for _ in 0..4 { player.mend(edit screen.game) }
  screen.idle_to_card()
  expect screen.line(0).ends_with("Lives 2 Points 812")
  screen.press("r")
  expect screen.line(0).starts_with("Night 1 Vase 5 of 5")
  expect screen.line(0).ends_with("Lives 1 Points 800 READY")
  player.mend(edit screen.game)
  expect screen.line(0).ends_with("Lives 2 Points 1000 PLAY >")
  screen.press("\r\r")
  expect screen.line(0).starts_with("Night 2 Vase 1 of 5")
}

test "in the ordinary game, r on a score card is free, whether or not the vase is whole" {
  var screen = Screen.of(Game.new(24))
  if each(true, false) {
    player.mend(edit screen.game)
  } else {
    player.sit_through(edit screen.game)
  }

  expect screen.line(23).ends_with("Enter skip q quit")
  screen.press("\r")
  expect screen.line(23) == "Enter go on r retry q quit"
  screen.press("r")
  expect screen.game == player.ready_game(0, seed: 24)
}
