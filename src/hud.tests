import ./helpers/player

fn timeline(round: Round) -> Text {
  var frame = Frame.new((30, 1))
  put_timeline(edit frame, 0, round, round.time())
  frame.text().trim()
}

test "a round starts at the right of the timeline, with A the first break to come" {
  expect timeline(player.lone_round(0, seed: 1)) == "━━ B ━━ A ━━━━━━━━━━━━━━━━━●"
  expect advice(player.lone_round(0, seed: 1)) == "The A pieces must meet next."
}

test "a miss is reported for a while, and stays on the timeline" {
  var round = player.lone_round(0, seed: 1)
  while round.outcomes.is_empty() { round.tick() }
  expect advice(round) == "Too late! A leaves a hole."
  for _ in 0..news_ticks { round.tick() }
  expect advice(round) == "The B pieces must meet next." and timeline(round).contains("A✗")
}

test "a mended break is reported" {
  var round = player.lone_round(0, seed: 1)
  while round.outcomes.is_empty() { player.step(edit round) }
  expect advice(round) == "Clink! A is mended." and timeline(round).contains("A✓")
}

test "in a run, a join just after a miss doesn't hide what that cost" {
  var round = player.round_in_game(4, seed: 3)
  for move in player.mashed_keys(3)[..1009] {
    round.play(move)
    round.tick()
  }

  expect advice(round) == "Clink! G is mended."
  expect cost_news(round, 2) == "Too late! F costs 2 lives."
  for _ in 0..news_ticks { round.tick() }
  expect cost_news(round, 2) is none
}
