import ./best { Best, Entry, decoded }
import ./helpers/player
import ./helpers/screen { Screen }
import ./helpers/sight { Sight }
import ./room

test "the arrows, or a and d, move the cat" {
  (keys, x) = each(("\x1b[C", 46.0), ("d", 46.0), ("\x1b[D", 38.5), ("a", 38.5))
  var screen = Screen.new()
  screen.press(keys)
  screen.wait(5)
  expect screen.game.round.cat.x == x
}

test "Up or w leaps, and Space pats" {
  var screen = Screen.new()
  screen.press(each("\x1b[A ", "w "))
  screen.wait(1)
  expect screen.game.round.cat.feet_y() < room.floor_y and screen.game.round.cat.is_swiping()
}

test "p pauses, and r starts the round again" {
  var screen = Screen.new()
  start = screen.game.round
  screen.wait(3)
  screen.press("p")
  expect screen.text().contains("PAUSED") and screen.game.round != start
  screen.press("r")
  expect screen.text().contains("Move to start") and screen.game.round == start
}

test "Enter leads through every screen of a game, and back to the title" {
  var screen = Screen.new()
  for number in 1..=5 {
    expect screen.text().contains("Vase {number} of 5")
    while screen.game.phase is not :rewinding { screen.press("\r") }
    while screen.game.phase is :rewinding { screen.game.tick() }
    expect screen.text().contains("PLAY")
    screen.press("\r")
    expect screen.text().contains("{screen.game.round.repair.percent_saved()}% of the vase")
    screen.press("\r")
  }

  expect screen.text().contains("0 of 5 vases")
  screen.press("\r")
  expect screen.text().contains("UNBREAK THE VASE")
}

test "time stands still while the window is too small" {
  var screen = Screen.new(each((79, 24), (80, 23)))
  start = screen.game.round.time()
  screen.wait(3)
  expect screen.text().contains("at least 80 by 24") and screen.game.round.time() == start
  screen.session.resize((80, 24))
  screen.wait(3)
  expect screen.text().contains("A>") and screen.game.round.time() < start
}

// The player in human.tests counts in ticks, so its pace is only human if this holds.
test "a second is thirty ticks, however many keys are pressed" {
  var screen = Screen.new(), expected = copy screen.game.round
  keys = each("", "w")
  for _ in 0..333 {
    screen.session.advance(3ms)
    screen.press(keys)
  }

  for _ in 0..30 { expected.tick() }
  expect screen.game.round.time() == expected.time()
}

test "a screen of any size can be drawn" (columns: u8, rows: u8) {
  _ = Screen.new((Int(columns), Int(rows)))
}

test "a tag's marks say whether Space would help its piece, also in a pause or with no color" {
  var screen = Screen { ..Screen.ready(0, seed: 3), has_color: each(true, false) }
  expect screen.tags() == "B> [A>>] <<A"
  for middle in ["[A>]", "!A✓!", "!<A!"] {
    screen.press(" ")
    screen.wait(6)
    expect screen.tags() == "B> {middle} <<A"
    screen.press("p")
    expect screen.game.phase is :paused and screen.tags() == "B> {middle} <<A"
  }
}

test "Space changes the marked tag, and none if none is marked" {
  (seed, before, after) = each((7, "B> A>> <<A", "B> A>> <<A"), (2, "A> !<A! <<B", "A> !<<A! <<B"))
  var screen = Screen.ready(0, u32(seed))
  expect screen.tags() == before
  screen.press(" ")
  expect screen.tags() == after
}

test "at the top of a leap, no tag on the floor is marked" {
  var screen = Screen.ready(0, seed: 3)
  screen.press("w")
  screen.wait(13)
  expect screen.tags() == "B> A>> <<A"
  screen.press(" ")
  expect screen.tags() == "B> A>> <<A"
}

test "with Caps Lock on, the cat still darts and leaps" {
  (key, x) = each(("D", 46.0), ("A", 38.5))
  var screen = Screen.ready(0, seed: 3)
  screen.press("{key}W")
  screen.wait(5)
  expect screen.game.round.cat.x == x and screen.game.round.cat.feet_y() < room.floor_y
}

test "with Caps Lock on, P pauses, R starts again and Q quits" {
  var screen = Screen.ready(0, seed: 3)
  screen.press("\rP")
  expect screen.text().lines()[0].ends_with("PAUSED")
  screen.press("R")
  expect screen.game.phase is :ready
  screen.session.resize(each((80, 24), (40, 10)))
  screen.press("Q")
  expect screen.session.has_quit()
}

test "on every screen, each capital does just what its small letter does" {
  size = each((80, 24), (40, 10))
  games = player.every_phase()
  expect games.size == 8
  for game in games {
    for letter in "abcdefghijklmnopqrstuvwxyz".chars {
      var small = Screen { session: ui.Session.new(size), game }
      var capital = Screen { session: ui.Session.new(size), game }
      small.press("{letter}")
      capital.press("{letter}".upper_ascii())
      expect capital.session.has_quit() == small.session.has_quit()
      expect capital.game == small.game
    }
  }
}

fn Screen.run_watching_eyes(edit self, key: Str) {
  for _ in 0..60 {
    @press(key)
    @wait(1)
    expect Sight.new(@frame()).eyes().size == 2
  }
}

test "both eyes show all the way to each wall, and the cat gets behind a piece there" {
  var screen = Screen.ready(0, seed: 3)
  screen.run_watching_eyes("d")
  screen.press("a")
  screen.wait(6)
  expect screen.tags() == "B> A>> [<<A]"
  screen.press(" ")
  expect screen.tags() == "B> A>> [<A]"
  screen.run_watching_eyes("a")
  expect screen.game.round.cat.x == 2.0
}

test "no tag hides an eye at the start of the last vase" {
  var screen = Screen.ready(4, seed: 3)
  expect Sight.new(screen.frame()).eyes().size == 2
}

test "all eight tags of the last vase can be read, and no two touch" {
  var screen = Screen.ready(4, seed: 3)
  expect screen.tags() == "C>> B>> D> [A>>>] <<C <B <D <A"
  tags = Sight.new(screen.frame()).tags()
  for tag in tags {
    expect tags.all(other => other == tag or other.is_apart_from(tag))
  }
}

test "the top line says READY before the first move, and again after a retry" {
  var screen = Screen.ready(0, seed: 3)
  screen.press(each("", "DPR"))
  expect screen.text().lines()[0].ends_with("READY")
}

test "each screen's top line says what time is doing" {
  signs = player.every_phase()
    .map(game => "{screens.draw(game, 1).text().lines()[0].pad_end(80)[60..].trim()}")
  expect signs == ["", "PLAY >", "READY", "<< REWIND", "PAUSED", "PLAY >", "", ""]
}

test "the first card explains the marks, and the pat in mid-leap" {
  var screen = Screen.ready(0, seed: 3)
  expect screen.text().contains(each("[ ]", "! !", "half the vase", "pat in mid-leap"))
}

test "the title shows the seed, and n leads by a card to the first night" {
  var screen = Screen { ..Screen.of(Game.new(24)), has_color: each(true, false) }
  expect screen.text().contains("Seed 24") and screen.text().contains("n for Nine Lives")
  screen.press(each("n", "N"))
  expect screen.text().contains("NINE LIVES") and screen.text().contains("Press Enter to begin.")
  expect screen.text().contains("r also works in the closing film and on the score card.")
  screen.press("\r\r")
  expect screen.line(0) == "Night 1 Vase 1 of 5: The kitchen jug Lives 9 Points 0 READY"
}

test "n does nothing once a game has begun" {
  for game in player.every_phase()[1..] {
    var screen = Screen.of(game)
    screen.press("n")
    expect screen.game == game
  }
}

test "the ordinary game scores as ever, shows no lives, and ends with its seed" {
  var screen = Screen.of(Game.new(24))
  for percent in [33, 25, 21, 18, 12] {
    player.sit_through(edit screen.game)
    screen.press("\r")
    shown = screen.text().lower_ascii()
    expect shown.contains("saved {percent}%")
    expect not shown.contains("lives") and not shown.contains("points")
  }

  screen.press("\r")
  expect screen.text().contains("0 of 5 vases") and screen.text().contains("Seed 24")
}

test "the top and bottom lines tell of lost lives at once" {
  var screen = Screen.of(player.nine_lives(24))
  screen.press("\r\r\r")
  while screen.game.round.outcomes.is_empty() { screen.game.tick() }
  expect screen.line(0).ends_with("Lives 8 Points 0 << REWIND")
  expect screen.line(23).starts_with("Too late! A costs 1 life. ←")
}

test "on the fastest night, the cost of the last miss can still be read for over a second" {
  var game = player.nine_lives(24)
  for _ in 0..24 { player.mend(edit game) }
  player.start_rewind(edit game)
  while game.round.outcomes.size < 7 { game.tick() }
  var screen = Screen.of(game)
  for _ in 0..40 {
    expect screen.line(23).starts_with("Too late! G costs 1 life.")
    screen.wait(1)
  }

  screen.wait(10)
  expect screen.line(23).starts_with("The accident, as you repaired it.")
}

test "all through a run, r is offered just when it works" {
  var game = player.nine_lives(24), offers = Set<Bool>(), late_offers = Set<Bool>()
  while game.phase is not :title {
    for keys in ["", "p"] {
      var screen = Screen.of(game)
      screen.press(keys)
      (before, is_offered) = (copy screen.game, screen.line(23).contains("r retry"))
      screen.press("r")
      expect is_offered == (screen.game != before)
      if game.phase is :rewinding { offers.add(is_offered) }
      if game.phase is :closing_film(_) | :score { late_offers.add(is_offered) }
    }

    if game.phase is :rewinding {
      for _ in 0..60 { game.tick() }
    } else {
      game.go_on()
    }
  }

  expect offers.size == 2 and late_offers.size == 2
}

test "a run's score card shows the sum, with clean paws only if they were" {
  (keys, sum) = each(("", "100 × night 1 × 2 = 200 points"), ("   ", "100 × night 1 = 100 points"))
  var screen = Screen.of(player.nine_lives(3))
  screen.press("\r\r{keys}")
  player.mend(edit screen.game)
  screen.press("\r")
  expect screen.text().contains(sum) and screen.text().contains("Clean paws") == keys.is_empty()
}

test "the top line fits all the way to a win, and only night 1 explains the marks" {
  var screen = Screen.of(player.nine_lives(24)), points = 0
  for number in 0..25 {
    while screen.game.phase is not :ready { screen.press("\r") }
    expect screen.text().contains("pat in mid-leap") == (number == 0)
    while not screen.game.round.is_hurrying() { player.step(edit screen.game) }
    (night, title) = (number / 5 + 1, screen.game.round.level.vase.title)
    expect screen.line(0)
      == "Night {night} Vase {number % 5 + 1} of 5: {title} Lives 9 Points {points} <<<< REWIND"
    player.mend(edit screen.game)
    points += 200 * night
  }

  screen.game.note_ranked(Best.new(), none)  // main would have recorded it by now.
  screen.press("\r\r")
  expect screen.text().contains("You won!") and screen.text().contains("You made 15000 points.")
}

test "the last screen lists the five below the vases, and marks this run but not its twin" {
  var screen = Screen { ..Screen.of(player.lost_run()), has_color: each(true, false) }
  screen.game.note_ranked(decoded("15000 25 4294967295\n500 4 2\n79 3 24\n79 3 24\n60 2 8"), 3)
  screen.press("\r\r")
  expect screen.line(12) == "33% 25% 21%"
  rows = ["1 15000 25 4294967295", "2 500 4 2", "3 79 3 24", "4 79 3 24 < this run", "5 60 2 8"]
  for index, row in rows { expect screen.line(17 + index).ends_with(row) }
  expect not screen.text().contains("wasn't saved")
  screen.press("\r")
  expect screen.text().contains("Seed 25   Best score 15000")
}

test "a run that wasn't saved isn't listed, and doesn't become the best score" {
  var screen = Screen.of(player.lost_run())
  screen.game.note_unsaved(Entry { points: 79, vases: 3, seed: 24 }, "the disk is full")
  screen.press("\r\r")
  expect screen.text().contains("You made 79 points. This run wasn't saved.")
  expect not screen.text().contains("Best")
  screen.press("\r")
  expect screen.text().contains("Seed 25") and not screen.text().contains("Best")
}

// Starts the next rewind, pats nothing, and skips the film.
fn Screen.idle_to_card(edit self) {
  player.sit_through(edit @game)
  @press("\r")
}

fn Screen.offers_retry(edit self) -> Bool { @line(23).contains("r retry for a life") }

// This starts in the closing film, and ends on the score card.
fn Screen.expect_no_retry(edit self) {
  for keys in ["", "\r"] {
    @press(keys)
    before = copy @game
    @press("r")
    expect @game == before and not @line(23).contains("retry")
  }
}

test "r on a score card takes a life and that try's points, and the same accident is ready" {
  var screen = Screen.of(player.nine_lives(24))
  screen.press("\r\r")
  (first_tags, dealt) = (screen.tags(), copy screen.game.round)
  screen.idle_to_card()
  expect screen.line(0).ends_with("Lives 7 Points 33")
  expect screen.line(23) == "Enter go on r retry for a life q quit"
  screen.press("r")
  expect screen.line(0) == "Night 1 Vase 1 of 5: The kitchen jug Lives 6 Points 0 READY"
  expect screen.tags() == first_tags and screen.game.round == dealt
  screen.idle_to_card()
  expect screen.line(0).ends_with("Lives 4 Points 33")
  screen.press("\r")
  expect screen.line(0).starts_with("Night 1 Vase 2 of 5")
}

test "R works in the closing film, the new try can have clean paws, and a whole vase is final" {
  var screen = Screen.of(player.nine_lives(24))
  player.sit_through(edit screen.game)
  expect screen.offers_retry()
  screen.press("R")
  expect screen.line(0).ends_with("Lives 6 Points 0 READY")
  player.mend(edit screen.game)
  screen.expect_no_retry()
  expect screen.line(0).ends_with("Lives 7 Points 200")
}

test "the closing film's offer fits beside each of its captions" {
  var screen = Screen.of(player.nine_lives(24))
  for _ in 0..20 { player.mend(edit screen.game) }  // Night 5 is quick to reach its film.
  player.sit_through(edit screen.game)
  for caption in ["Too late! F costs 1 life.", "The accident, as you repaired it."] {
    expect screen.line(23) == "{caption} Enter skip r retry for a life q quit"
    screen.wait(45)
  }
}

test "each retry costs one life, on the card or in the rewind, and leaves nothing to record" {
  var screen = Screen.of(player.nine_lives(24))
  screen.idle_to_card()
  screen.press("r\rr")
  expect screen.line(0).ends_with("Lives 5 Points 0 READY")
  screen.idle_to_card()
  screen.press(each("r", "rrr"))  // A key that's held down pays once.
  expect screen.line(0).ends_with("Lives 2 Points 0 READY")
  expect screen.game.unrecorded_run() is none
}

test "the last life buys no retry in the film or on the card" {
  var screen = Screen.of(player.nine_lives(24))
  for _ in 0..2 {
    screen.idle_to_card()
    screen.press("r")
  }

  player.sit_through(edit screen.game)
  screen.expect_no_retry()
  expect screen.line(0).ends_with("Lives 1 Points 33")
}

test "a retry keeps the earlier vase's points, and the last screen has the retried vase once" {
  var screen = Screen.of(player.nine_lives(24))
  for _ in 0..2 { screen.idle_to_card() }
  expect screen.line(0).ends_with("Lives 4 Points 58")
  screen.press("r")
  expect screen.line(0).starts_with("Night 1 Vase 2 of 5")
  expect screen.line(0).ends_with("Lives 3 Points 33 READY")
  player.sit_through(edit screen.game)
  screen.expect_no_retry()
  expect screen.line(0).ends_with("Lives 0 Points 58")
  screen.press("\r")
  expect screen.line(12) == "33% 25%"
}

test "a retry of a night's last vase stays in that night" {
  var screen = Screen.of(player.nine_lives(24))
  for _ in 0..4 { player.mend(edit screen.game) }
  screen.idle_to_card()
  expect screen.line(0).ends_with("Lives 2 Points 812")
  screen.press("r")
  expect screen.line(0).starts_with("Night 1 Vase 5 of 5")
  expect screen.line(0).ends_with("Lives 1 Points 800 READY")
  player.mend(edit screen.game)
  expect screen.line(0).ends_with("Lives 2 Points 1000 PLAY >")
  screen.press("\r\r")
  expect screen.line(0).starts_with("Night 2 Vase 1 of 5")
}

test "in the ordinary game, r on a score card is free, whether or not the vase is whole" {
  var screen = Screen.of(Game.new(24))
  if each(true, false) {
    player.mend(edit screen.game)
  } else {
    player.sit_through(edit screen.game)
  }

  expect screen.line(23).ends_with("Enter skip q quit")
  screen.press("\r")
  expect screen.line(23) == "Enter go on r retry q quit"
  screen.press("r")
  expect screen.game == player.ready_game(0, seed: 24)
}
