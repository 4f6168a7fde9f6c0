import ./breaks { is_within }
import ./helpers/human { Human }
import ./helpers/player
import ./screens

fn Game.watch(edit self) {
  while @is_moving() { @tick() }
}

test "the opening film ends by itself, just as if it had been skipped" {
  var game = Game.new(7)
  game.go_on()
  game.watch()
  expect game == player.ready_game(0, seed: 7)
}

test "time waits for the first move, and stops again in a pause" {
  var game = player.ready_game(0, seed: 7)
  start = game.round.time()
  game.tick()
  expect game.phase is :ready and game.round.time() == start
  game.play(:leap)
  game.toggle_pause()
  game.tick()
  expect game.phase is :paused and game.round.time() == start
  game.toggle_pause()
  game.tick()
  expect game.round.time() < start
}

test "a move ends a pause" {
  var game = player.ready_game(0, seed: 7)
  game.go_on()
  game.toggle_pause()
  game.play(:pat)
  expect game.phase is :rewinding and game.round.cat.is_swiping()
}

test "a round closes with the film, which a late pat doesn't skip" {
  var game = player.ready_game(0, seed: 7)
  player.mend(edit game, ticks_per_key: 6)
  for _ in 0..each(0..6) { game.tick() }
  game.play(:pat)
  expect game.phase is :closing_film(_)
  game.watch()
  expect game.phase is :score and game.round.repair.percent_saved() == 100
}

test "a retry is the same accident from the start" {
  var game = player.ready_game(0, seed: 7)
  game.go_on()
  game.watch()
  game.retry()
  expect game == player.ready_game(0, seed: 7)
}

test "the tally has each vase as it was left, and a new game follows it" {
  var game = player.ready_game(0, seed: 7)
  for index in 0..levels.size {
    expect game.phase is :ready and game.round.level == levels[index]
    if index == 2 { game.go_on() } else { player.mend(edit game, ticks_per_key: 6) }
    game.watch()
    game.go_on()
    game.watch()
  }

  game.retry()
  expect game.phase is :tally
  expect game.finished.map(vase => vase.percent_saved() == 100) == [true, true, false, true, true]
  game.go_on()
  expect game == Game.new(8)
}

// Has the player with a person's limits make one try, which it starts `late_ticks` into the rewind.
fn percent_by_hand(
  index: LevelIndex,
  seed: u32,
  late_ticks: Size = 0,
  night: Night = 1,
  is_careful: Bool = false,
) -> Int {
  round = new_round(seed, index, night)
  var game = Game { seed, phase: :rewinding, level_index: index, round }
  for _ in 0..late_ticks { game.tick() }
  var person = Human.new(game.round.level.vase, is_careful)
  while game.phase is :rewinding {
    if person.next_move(() => screens.draw(game, 1)) is some(move) { game.play(move) }
    game.tick()
  }

  game.round.repair.percent_saved()
}

// A retry isn't a replay. Nobody starts two tries at just the same instant, and a person who has
// missed once takes more care.
fn can_mend_with_one_retry(index: LevelIndex, seed: u32, night: Night) -> Bool {
  percent_by_hand(index, seed, night: night) == 100
    or percent_by_hand(index, seed, late_ticks: 2, night: night, is_careful: true) == 100
}

test "a person who goes by the screen makes each of these vases whole at the first try" {
  expect percent_by_hand(each(0..5), u32(each(0..8))) == 100
}

test "a person can mend the accidents that take a leap, or leave no time to cross the room" {
  (index, seed) =
    each((2, 5), (3, 14), (4, 3), (2, 2354), (2, 4773), (2, 7717), (4, 5270), (4, 5578))
  expect percent_by_hand(index, u32(seed)) == 100
}

test "a person can mend the accidents in which a pat easily hits the wrong piece" {
  (seed, late_ticks) = each((1049, 0), (1084, 0), (1285, 0), (6509, 0), (6509, 2))
  expect percent_by_hand(3, u32(seed), late_ticks) == 100
}

test "on nights 1 and 2, a person can make any vase whole, with one retry at most" (
  index: LevelIndex,
  seed: u32,
) {
  set_time_limit(120s)
  for night in 1..=2 { expect can_mend_with_one_retry(index, seed, night) }
}

test "on night 1, a person can mend an accident that takes a careful retry" {
  expect can_mend_with_one_retry(3, 300_170, night: 1)
}

test "on night 2, a person can mend the accidents that nudges of three pats would make too hard" {
  (index, seed) = each((3, 18424), (4, 1352), (4, 3378), (4, 3920))
  expect can_mend_with_one_retry(index, u32(seed), night: 2)
}

test "on night 2, a person can mend the accidents that take a well-timed leap" {
  (index, seed) =
    each((2, 955), (2, 1290), (2, 1444), (2, 2059), (3, 278), (3, 376), (3, 19097), (4, 9890))
  expect can_mend_with_one_retry(index, u32(seed), night: 2)
}

test "on any night, quick hands can make a vase whole, and nothing joins by itself" (
  night: Night,
  index: LevelIndex,
  seed: u32,
) {
  var quick = new_round(seed, index, night), idle = copy quick
  player.play_to_end(edit quick)
  while not idle.is_over() { idle.tick() }
  expect quick.repair.percent_saved() == 100
  expect idle.outcomes.all(outcome => outcome.lost is not none)
}

test "each night has a new accident, even when it has no more breaks" {
  cracks = [1, 2, 3, 4, 5].map(night => new_round(3, 4, night).accident.shards)
  expect Set.of(cracks).size == 5
}

// Mashes keys through a whole game. For each vase, this gives the tick at which each break was
// settled, with + for a join or else the piece that was lost, and then the score.
fn mashed_history(seed: u32) -> List<Text> {
  var game = Game.new(seed), history = List<Text>()
  for _ in levels {
    while game.phase is not :ready { game.go_on() }
    var line = ""
    for ticks, move in player.mashed_keys(seed) {
      settled = game.round.outcomes.size
      game.play(move)
      game.tick()
      for outcome in game.round.outcomes[settled..] {
        line.add(if outcome.lost is some(piece) { "{ticks}-{piece} " } else { "{ticks}+ " })
      }
    }

    history.push("{line}{game.round.repair.percent_saved()}%")
  }

  history
}

test "a seed and its moves give the accidents, joins and scores that they always have" {
  expect mashed_history(3) == [
    "35+ 747-1 29%",
    "509-6 659-4 809-2 26%",
    "470+ 615-5 755-3 895-2 18%",
    "441-10 563+ 701-5 831-3 944+ 33%",
    "401+ 483+ 517+ 527-11 745+ 1007-4 1008+ 62%",
  ]
  expect mashed_history(7) == [
    "255+ 380+ 100%",
    "509-5 659-4 746+ 48%",
    "253+ 392+ 755-4 895-2 39%",
    "263+ 489+ 701-5 703+ 961-1 15%",
    "407-13 506+ 647-10 683+ 767-7 950+ 1127-2 24%",
  ]
}

fn Game.the_run(self) -> Run { @run else panic("this is the ordinary game") }

fn Game.lives(self) -> Int { @the_run().lives }

fn Game.points(self) -> Int { @the_run().points() }

fn Game.wait_for_outcome(edit self) {
  settled = @round.outcomes.size
  while @round.outcomes.size == settled { @tick() }
}

test "with no pats, a run ends after the score card of the vase that took the last life" {
  var game = player.nine_lives(24)
  for (percent, lives, points) in [(33, 7, 33), (25, 4, 58), (21, 0, 79)] {
    player.sit_through(edit game)
    expect game.phase is :closing_film(_) and game.round.repair.percent_saved() == percent
    expect game.lives() == lives and game.points() == points
    game.watch()
    expect game.phase is :score
    game.go_on()
  }

  expect game.phase is :tally and game.finished.size == 3 and not game.the_run().is_won()
  game.go_on()
  expect game == Game.new(25)
}

test "the largest seed has a run like any other" {
  var game = player.nine_lives(4_294_967_295)
  for (lives, points) in [(7, 32), (4, 56), (0, 79)] {
    player.sit_through(edit game)
    expect game.lives() == lives and game.points() == points
  }
}

test "each miss costs its lives at once" {
  var game = player.nine_lives(24)
  player.start_rewind(edit game)
  for lives in [8, 7] {
    game.wait_for_outcome()
    expect game.lives() == lives
  }
}

test "a joined piece that's lost costs a life for each of its shards" {
  var game = player.nine_lives(24)
  player.start_rewind(edit game)
  while game.round.outcomes.is_empty() { player.step(edit game) }
  expect game.lives() == 9 and game.round.drift(1) == 2 and game.round.drift(2) == 0
  game.wait_for_outcome()
  expect game.lives() == 7
  game.watch()
  expect game.lives() == 7 and game.points() == 33
}

// The third pat hits a piece that's on course.
fn fumbled_run() -> Game {
  var game = player.nine_lives(3)
  player.start_rewind(edit game)
  for _ in 0..3 { game.play(:pat) }
  game
}

test "a whole vase isn't doubled after a fumble" {
  var game = fumbled_run()
  player.mend(edit game)
  expect game.points() == 100 and game.lives() == 9
}

test "a retry costs one life and forgets the fumble, and there's none once the vase is whole" {
  var game = fumbled_run()
  if each(true, false) { game.toggle_pause() }
  for _ in 0..2 {
    game.retry()
    expect game.phase is :ready and game.lives() == 8
  }

  player.mend(edit game)
  for _ in ["closing film", "score card", "opening film"] {
    before = copy game
    game.retry()
    expect game == before and game.points() == 200 and game.lives() == 9
    game.go_on()
  }
}

test "lives stay lost after a retry, each try pays for its shards, and the last life buys none" {
  var game = player.nine_lives(24)
  for lives in [7, 5, 3, 1] {
    player.start_rewind(edit game)
    game.wait_for_outcome()
    game.retry()
    expect game.phase is :ready and game.lives() == lives
  }

  game.go_on()
  game.retry()
  expect game.phase is :rewinding and game.lives() == 1
}

test "clean paws on all 25 vases win with 15000 points, and a retry changes no accident" {
  var game = player.nine_lives(24)
  for night in 1..=5 {
    for index in 0..5 {
      player.start_rewind(edit game)
      expect game.night == night and game.level_index == index and game.finished.size == index
      if night == 1 { expect game.round == player.round_in_game(index, 24) }
      dealt = game.round
      game.retry()
      expect game.round == dealt
      player.mend(edit game)
    }
  }

  expect game.is_record_due()
  for _ in 0..2 { game.go_on() }
  expect game.phase is :tally and game.finished.size == 5
  expect game.the_run().is_won() and game.points() == 15000
  expect game.unrecorded_run() == Entry { points: 15000, vases: 25, seed: 24 }
}

// This goes by the misses that the player was told of, and doesn't ask the Repair.
fn shards_told_lost(round: Round) -> Size {
  Set.of(round.accident.shards).count(shard => {
    round.outcomes.any(outcome => outcome.lost is some(piece) and is_within(shard, piece))
  })
}

type SloppyPace = Size where 3 <= it <= 18

test "whatever keys are pressed, lives, points and vases match a plain account of the run" (
  seed: u32,
  ticks_per_key: SloppyPace,
) {
  set_time_limit(120s)
  var game = player.nine_lives(seed), rng = random.new(seed)
  var lives_at_start = 9, points = 0, vases = 0, shelf = List<Repair>()
  while lives_at_start > 0 and vases < 25 {
    player.start_rewind(edit game)
    dealt = copy game.round
    var lives = lives_at_start, is_clean = true
    while game.phase is not :closing_film(_) {
      expect game.lives() == lives and game.points() == points
      if rng.chance(0.01) { game.toggle_pause() }
      if rng.chance(0.002) {
        if lives >= 2 and game.phase is not :ready {
          (lives_at_start, is_clean) = (lives - 1, true)
        }

        game.retry()
      }

      move = if rng.chance(0.01) { Move.pat } else { player.next_move(game.round) else Move.leap }
      if move is :pat and game.round.target() is some(hit) and not game.round.would_help(hit) {
        is_clean = false
      }

      game.play(move)
      for _ in 0..ticks_per_key { game.tick() }
      lives = max(0, lives_at_start - shards_told_lost(game.round))
    }

    is_whole = shards_told_lost(game.round) == 0
    earned = game.round.repair.percent_saved() * (vases / 5 + 1)
    lives_at_start = if is_whole and lives < 9 { lives + 1 } else { lives }
    if rng.chance(0.5) { game.watch() }
    may_retry = not is_whole and lives >= 2
    expect screens.draw(game, 1).text().lines()[23].contains("r retry for a life") == may_retry
    if rng.chance(0.4) {
      game.retry()
      if may_retry {
        lives_at_start -= 1
        expect game.phase is :ready and game.round == dealt
        continue
      }
    }

    points += if is_whole and is_clean { 2 * earned } else { earned }
    if vases % 5 == 0 { shelf.clear() }
    shelf.push(game.round.repair)
    vases += 1
    game.watch()
    game.go_on()
    expect game.lives() == lives_at_start and game.points() == points
  }

  expect game.phase is :tally and game.the_run().is_won() == (lives_at_start > 0)
  expect game.finished == shelf
}

test "a run is due to be recorded as its last rewind ends, and not as its last life goes" {
  var game = player.nine_lives(24)
  for _ in 0..2 { player.sit_through(edit game) }
  expect not game.is_record_due()
  player.start_rewind(edit game)
  while game.phase is :rewinding {
    expect not game.is_record_due()
    expect game.unrecorded_run() == Entry { points: 58, vases: 2, seed: 24 }
    game.tick()
  }

  entry = Entry { points: 79, vases: 3, seed: 24 }
  expect game.is_record_due() and game.unrecorded_run() == entry
  if each(true, false) {
    game.note_ranked(Best.new(), none)
  } else {
    game.note_unsaved(entry, "why")
  }

  expect not game.is_record_due() and game.unrecorded_run() is none
}

test "a run isn't due to be recorded while its 25th vase can be retried" {
  var game = player.nine_lives(24)
  for _ in 0..24 { player.mend(edit game) }
  player.sit_through(edit game)
  for _ in ["closing film", "score card"] {
    expect game.lives() == 2 and game.can_retry() and not game.is_record_due()
    game.go_on()
  }

  expect game.is_record_due() and game.the_run().is_won() and not game.can_retry()
}
