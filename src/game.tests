import ./player

fn Game.watch(edit self) {
  while @is_moving() { @tick() }
}

fn Game.play_well(edit self) {
  while @phase is :ready | :rewinding {
    if player.next_move(@round) is some(move) { @play(move) }
    for _ in 0..6 { @tick() }
  }
}

fn ready_game() -> Game {
  var game = Game.new(7)
  game.go_on()
  game.watch()
  game
}

test "time waits for the first move, and stops again in a pause" {
  var game = ready_game()
  start = game.round.time()
  game.tick()
  expect game.phase is :ready and game.round.time() == start
  game.play(:leap)
  game.toggle_pause()
  game.tick()
  expect game.phase is :paused and game.round.time() == start
  game.toggle_pause()
  game.tick()
  expect game.round.time() < start
}

test "a round closes with the film, which a late pat doesn't skip" {
  var game = ready_game()
  game.play_well()
  game.play(:pat)
  expect game.phase is :closing_film(_)
  game.watch()
  expect game.phase is :score and game.round.repair.percent_saved() == 100
}

test "a retry is the same accident from the start" {
  var game = ready_game()
  game.go_on()
  game.watch()
  game.retry()
  expect game == ready_game()
}

test "the tally has each vase as it was left, and a new game follows it" {
  var game = ready_game()
  for index in 0..levels.size {
    expect game.phase is :ready and game.round.level == levels[index]
    if index == 2 { game.go_on() } else { game.play_well() }
    game.watch()
    game.go_on()
    game.watch()
  }

  game.retry()
  expect game.phase is :tally
  expect game.finished.map(vase => vase.percent_saved() == 100) == [true, true, false, true, true]
  game.go_on()
  expect game == Game.new(8)
}
