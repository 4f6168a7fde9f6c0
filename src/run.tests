fn scored(percent: Int, night: Night = 1, was_fumbled: Bool = false) -> VaseScore {
  VaseScore { night, percent, was_fumbled }
}

test "a vase earns its percent times the night, which is doubled only for clean paws" {
  expect scored(57, night: 4).points() == 228
  expect scored(99, night: 2).points() == 198
  expect scored(100, night: 3, was_fumbled: true).points() == 300
  expect scored(100, night: 3).points() == 600
}

test "a lost piece can't take more lives than there are" {
  var run = Run.new()
  for (shards, cost, lives) in [(4, 4, 5), (4, 4, 1), (3, 1, 0), (2, 0, 0)] {
    run.lose_piece(shards)
    expect run.latest_cost == cost and run.lives == lives
  }
}

test "only a whole vase gives a life back, fumbled or not, and never a tenth" {
  (before, percent, after) = each((7, 100, 8), (7, 99, 7), (9, 100, 9))
  var run = Run { lives: before }
  run.finish_vase(scored(percent, was_fumbled: each(true, false)))
  expect run.lives == after
}

test "the last vase ends a run, and wins it only with a life left" {
  lives = each(0, 1)
  var run = Run { lives, scores: List.filled(24, scored(100)) }
  expect not run.is_won()
  run.finish_vase(scored(90, night: 5))
  expect not run.goes_on() and run.is_won() == (lives == 1)
}
