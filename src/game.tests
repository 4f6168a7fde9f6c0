import ./human { Human }
import ./player
import ./screens

fn Game.watch(edit self) {
  while @is_moving() { @tick() }
}

fn Game.play_well(edit self) {
  while @phase is :ready | :rewinding {
    if player.next_move(@round) is some(move) { @play(move) }
    for _ in 0..6 { @tick() }
  }
}

fn ready_game() -> Game {
  var game = Game.new(7)
  game.go_on()
  game.watch()
  game
}

test "time waits for the first move, and stops again in a pause" {
  var game = ready_game()
  start = game.round.time()
  game.tick()
  expect game.phase is :ready and game.round.time() == start
  game.play(:leap)
  game.toggle_pause()
  game.tick()
  expect game.phase is :paused and game.round.time() == start
  game.toggle_pause()
  game.tick()
  expect game.round.time() < start
}

test "a move ends a pause" {
  var game = ready_game()
  game.go_on()
  game.toggle_pause()
  game.play(:pat)
  expect game.phase is :rewinding and game.round.cat.is_swiping()
}

test "a round closes with the film, which a late pat doesn't skip" {
  var game = ready_game()
  game.play_well()
  game.play(:pat)
  expect game.phase is :closing_film(_)
  game.watch()
  expect game.phase is :score and game.round.repair.percent_saved() == 100
}

test "a retry is the same accident from the start" {
  var game = ready_game()
  game.go_on()
  game.watch()
  game.retry()
  expect game == ready_game()
}

test "the tally has each vase as it was left, and a new game follows it" {
  var game = ready_game()
  for index in 0..levels.size {
    expect game.phase is :ready and game.round.level == levels[index]
    if index == 2 { game.go_on() } else { game.play_well() }
    game.watch()
    game.go_on()
    game.watch()
  }

  game.retry()
  expect game.phase is :tally
  expect game.finished.map(vase => vase.percent_saved() == 100) == [true, true, false, true, true]
  game.go_on()
  expect game == Game.new(8)
}

// Lets a few ticks go by first, since nobody starts two tries at just the same instant.
fn percent_by_hand(
  index: LevelIndex,
  seed: u32,
  late_ticks: Size = 0,
  night: Night = 1,
  is_retry: Bool = false,
) -> Int {
  round = new_round(seed, index, night)
  var game = Game { seed, phase: :rewinding, level_index: index, round }
  for _ in 0..late_ticks { game.tick() }
  var person = Human.new(game.round.level.vase, is_retry)
  while game.phase is :rewinding {
    if person.next_move(() => screens.draw(game, 1)) is some(move) { game.play(move) }
    game.tick()
  }

  game.round.repair.percent_saved()
}

test "a person who goes by the screen makes each of these vases whole at the first try" {
  expect percent_by_hand(each(0..5), u32(each(0..8))) == 100
}

test "a person who goes by the screen can make any vase whole, with one retry at most" (
  index: LevelIndex,
  seed: u32,
) {
  set_time_limit(120s)
  expect percent_by_hand(index, seed) == 100 or percent_by_hand(index, seed, late_ticks: 2) == 100
}

test "a person can mend the accidents that take a leap, or leave no time to cross the room" {
  (index, seed) =
    each((2, 5), (3, 14), (4, 3), (2, 2354), (2, 4773), (2, 7717), (4, 5270), (4, 5578))
  expect percent_by_hand(index, u32(seed)) == 100
}

test "a person can mend the accidents in which a pat easily hits the wrong piece" {
  (seed, late_ticks) = each((1049, 0), (1084, 0), (1285, 0), (6509, 0), (6509, 2))
  expect percent_by_hand(3, u32(seed), late_ticks) == 100
}

fn can_mend_on_night_two(index: LevelIndex, seed: u32) -> Bool {
  percent_by_hand(index, seed, night: 2) == 100
    or percent_by_hand(index, seed, late_ticks: 2, night: 2, is_retry: true) == 100
}

test "on night 2, a person can still make any vase whole, with one retry at most" (
  index: LevelIndex,
  seed: u32,
) {
  set_time_limit(120s)
  expect can_mend_on_night_two(index, seed)
}

test "on night 2, a person can mend the accidents that nudges of three pats would make too hard" {
  (index, seed) = each((3, 18424), (4, 1352), (4, 3378), (4, 3920))
  expect can_mend_on_night_two(index, u32(seed))
}

test "on night 2, a person can mend the accidents that take a well-timed leap" {
  (index, seed) =
    each((2, 955), (2, 1290), (2, 1444), (2, 2059), (3, 278), (3, 376), (3, 19097), (4, 9890))
  expect can_mend_on_night_two(index, u32(seed))
}

test "on any night, quick hands can make a vase whole, and nothing joins by itself" (
  night: Night,
  index: LevelIndex,
  seed: u32,
) {
  var quick = new_round(seed, index, night), idle = copy quick
  while not quick.is_over() {
    if player.next_move(quick) is some(move) { quick.play(move) }
    quick.tick()
  }

  while not idle.is_over() { idle.tick() }
  expect quick.repair.percent_saved() == 100
  expect idle.outcomes.all(outcome => outcome.lost is not none)
}

test "each night has a new accident, even when it has no more breaks" {
  cracks = [1, 2, 3, 4, 5].map(night => new_round(3, 4, night).accident.shards)
  expect Set.of(cracks).size == 5
}

// Mashes keys through a whole game. For each vase, this gives the tick at which each break was
// settled, with + for a join or else the piece that was lost, and then the score.
fn mashed_history(seed: u32) -> List<Text> {
  var game = Game.new(seed), history = List<Text>()
  for _ in levels {
    while game.phase is not :ready { game.go_on() }
    var line = ""
    for ticks, move in player.mashed_keys(seed) {
      settled = game.round.outcomes.size
      game.play(move)
      game.tick()
      for outcome in game.round.outcomes[settled..] {
        line.add(if outcome.lost is some(piece) { "{ticks}-{piece} " } else { "{ticks}+ " })
      }
    }

    history.push("{line}{game.round.repair.percent_saved()}%")
  }

  history
}

test "a seed and its moves give the accidents, joins and scores that they always have" {
  expect mashed_history(3) == [
    "35+ 747-1 29%",
    "509-6 659-4 809-2 26%",
    "470+ 615-5 755-3 895-2 18%",
    "441-10 563+ 701-5 831-3 944+ 33%",
    "401+ 483+ 517+ 527-11 745+ 1007-4 1008+ 62%",
  ]
  expect mashed_history(7) == [
    "255+ 380+ 100%",
    "509-5 659-4 746+ 48%",
    "253+ 392+ 755-4 895-2 39%",
    "263+ 489+ 701-5 703+ 961-1 15%",
    "407-13 506+ 647-10 683+ 767-7 950+ 1127-2 24%",
  ]
}
