// What the timeline and the top and bottom lines say.
import ./best { Best }
import ./game { Game }
import ./helpers/player
import ./helpers/screen { Screen }
import ./screens

fn timeline(round: Round) -> Text {
  var frame = Frame.new((30, 1))
  put_timeline(edit frame, 0, round, round.time())
  frame.text().trim()
}

test "a round starts at the right of the timeline, with A the first break to come" {
  expect timeline(player.lone_round(0, seed: 1)) == "━━ B ━━ A ━━━━━━━━━━━━━━━━━●"
  expect advice(player.lone_round(0, seed: 1)) == "The A pieces must meet next."
}

test "a miss is reported for a while, and stays on the timeline" {
  var round = player.lone_round(0, seed: 1)
  while round.outcomes.is_empty() { round.tick() }
  expect advice(round) == "Too late! A leaves a hole."
  for _ in 0..news_ticks { round.tick() }
  expect advice(round) == "The B pieces must meet next." and timeline(round).contains("A✗")
}

test "a mended break is reported" {
  var round = player.lone_round(0, seed: 1)
  while round.outcomes.is_empty() { player.step(edit round) }
  expect advice(round) == "Clink! A is mended." and timeline(round).contains("A✓")
}

test "in a run, a join just after a miss doesn't hide what that cost" {
  var round = player.round_in_game(4, seed: 3)
  for move in player.mashed_keys(3)[..1009] {
    round.play(move)
    round.tick()
  }

  expect advice(round) == "Clink! G is mended."
  expect cost_news(round, 2) == "Too late! F costs 2 lives."
  for _ in 0..news_ticks { round.tick() }
  expect cost_news(round, 2) is none
}

test "the top line says READY before the first move, and again after a retry" {
  var screen = Screen.ready(0, seed: 3)
  screen.press(each("", "DPR"))
  expect screen.text().lines()[0].ends_with("READY")
}

test "each screen's top line says what time is doing" {
  signs = player.every_phase()
    .map(game => "{screens.draw(game, 1).text().lines()[0].pad_end(80)[60..].trim()}")
  expect signs == ["", "PLAY >", "READY", "<< REWIND", "PAUSED", "PLAY >", "", ""]
}

test "the top line fits all the way to a win, and only night 1 explains the marks" {
  var screen = Screen.of(player.nine_lives(24)), points = 0
  for number in 0..25 {
    while screen.game.phase is not :ready { screen.press("\r") }
    expect screen.text().contains("pat in mid-leap") == (number == 0)
    while not screen.game.round.is_hurrying() { player.step(edit screen.game) }
    (night, title) = (number / 5 + 1, screen.game.round.level.vase.title)
    expect screen.line(0)
      == "Night {night} Vase {number % 5 + 1} of 5: {title} Lives 9 Points {points} <<<< REWIND"
    player.mend(edit screen.game)
    points += 200 * night
  }

  screen.game.note_ranked(Best.new(), none)  // main would have recorded it by now.
  screen.press("\r\r")
  expect screen.text().contains("You won!") and screen.text().contains("You made 15000 points.")
}

test "the top and bottom lines tell of lost lives at once" {
  var screen = Screen.of(player.nine_lives(24))
  screen.press("\r\r\r")
  while screen.game.round.outcomes.is_empty() { screen.game.tick() }
  expect screen.line(0).ends_with("Lives 8 Points 0 << REWIND")
  expect screen.line(23).starts_with("Too late! A costs 1 life. ←")
}

test "the bottom line gives what each miss really cost, down to no lives" {
  var screen = Screen.of(player.nine_lives(24))
  for _ in 0..2 { player.sit_through(edit screen.game) }
  screen.press("\rr\rr")
  expect screen.line(0).ends_with("Lives 2 Points 33 READY")
  screen.press("\r")
  for settled, cost in ["A costs 1 life.", "B costs 1 life.", "C costs 0 lives."] {
    while screen.game.round.outcomes.size == settled { screen.game.tick() }
    expect screen.line(23).starts_with("Too late! {cost}")
  }

  player.sit_through(edit screen.game)
  expect screen.line(0).ends_with("Lives 0 Points 58 PLAY >")
}

test "on the fastest night, the cost of the last miss can still be read for over a second" {
  var game = player.nine_lives(24)
  for _ in 0..24 { player.mend(edit game) }
  player.start_rewind(edit game)
  while game.round.outcomes.size < 7 { game.tick() }
  var screen = Screen.of(game)
  for _ in 0..40 {
    expect screen.line(23).starts_with("Too late! G costs 1 life.")
    screen.wait(1)
  }

  screen.wait(10)
  expect screen.line(23).starts_with("The accident, as you repaired it.")
}

test "the closing film's offer fits beside each of its captions" {
  var screen = Screen.of(player.nine_lives(24))
  for _ in 0..20 { player.mend(edit screen.game) }  // Night 5 is quick to reach its film.
  player.sit_through(edit screen.game)
  for caption in ["Too late! F costs 1 life.", "The accident, as you repaired it."] {
    expect screen.line(23) == "{caption} Enter skip r retry for a life q quit"
    screen.wait(45)
  }
}

test "the key hints offer r as each kind of game has it" {
  (keys, hints) = each(
    ("n\r\r", "←→ dart  ↑ leap  Space pat  p pause  q quit"),
    ("n\r\r\r", "←→↑ move  Space pat  p pause  r retry  q quit"),
    ("n\r\r\rp", "p go on  r retry for a life  q quit"),
    ("\r\r\r", "←→ dart  ↑ leap  Space pat  p pause  q quit"),
    ("\r\r\rp", "p go on  r retry  q quit"),
  )
  var screen = Screen.of(Game.new(24))
  screen.press(keys)
  expect screen.text().lines()[23].ends_with("  {hints}")
}
