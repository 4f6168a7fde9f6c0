// A cheap way for a test to get through a round. It looks inside the Round and reacts at once, so
// it doesn't show what a person can do. human.tests has a player that does.
import random
import ../cat { Side }
import ../game { Game }
import ../level { LevelIndex, Night, levels }
import ../round { Move, Round }

// Deals a round straight from the seed. A game mixes the night and the vase into its seed, so after
// its first vase it has other accidents than these. A fixed case can't swap one for the other.
pub fn lone_round(index: LevelIndex, seed: u32, night: Night = 1) -> Round {
  var rng = random.new(seed)
  Round.new(levels[index].on_night(night), edit rng)
}

// Returns the round that the ordinary game deals with this seed.
pub fn round_in_game(index: LevelIndex, seed: u32) -> Round { ready_game(index, seed).round }

// Sits through the earlier vases, and stops before this one's first move.
pub fn ready_game(index: LevelIndex, seed: u32) -> Game {
  var game = Game.new(seed)
  while game.level_index < index or game.phase is not :ready {
    if game.phase is :rewinding { game.tick() } else { game.go_on() }
  }

  game
}

// Stops at the card that begins a run.
pub fn nine_lives(seed: u32) -> Game {
  var game = Game.new(seed)
  game.choose_nine_lives()
  game
}

// Stops as the last rewind ends, with 79 points.
pub fn lost_run() -> Game {
  var game = nine_lives(24)
  for _ in 0..3 { sit_through(edit game) }
  game
}

// Returns one game at each of its screens in turn.
pub fn every_phase() -> List<Game> {
  var game = Game.new(3), games: List<Game> = [game]
  while game.phase is not :tally {
    if game.phase is :rewinding {
      game.toggle_pause()
    } else if game.phase is :paused {
      game.go_on()
      while game.phase is :rewinding { game.tick() }
    } else {
      game.go_on()
    }

    if game.level_index == 0 or game.phase is :tally { games.push(game) }
  }

  games
}

pub fn start_rewind(edit game: Game) {
  while game.phase is not :rewinding { game.go_on() }
}

// Goes on to the next rewind, and lets it end without a move.
pub fn sit_through(edit game: Game) {
  start_rewind(edit game)
  while game.phase is :rewinding { game.tick() }
}

// Goes on to the next rewind, and plays it to its end. The first key comes after `late_ticks`.
pub fn mend(edit game: Game, ticks_per_key: Size = 1, late_ticks: Size = 0) {
  start_rewind(edit game)
  wait(edit game, late_ticks)
  play_to_end(edit game, ticks_per_key)
}

// The player is the same in a whole game as in a round by itself.
pub trait Playable {
  make_move(edit self, move: Move)
  pass_tick(edit self)
  wanted_move(self) -> Move?
  is_rewinding(self) -> Bool
}

Round is Playable {
  fn make_move(edit self, move: Move) { @play(move) }
  fn pass_tick(edit self) { @tick() }
  fn wanted_move(self) -> Move? { next_move(self) }
  fn is_rewinding(self) -> Bool { not @is_over() }
}

Game is Playable {
  fn make_move(edit self, move: Move) { @play(move) }
  fn pass_tick(edit self) { @tick() }
  fn wanted_move(self) -> Move? { next_move(@round) }
  fn is_rewinding(self) -> Bool { @phase is :rewinding }
}

pub fn play_to_end(edit played: any Playable, ticks_per_key: Size = 1) {
  while played.is_rewinding() { step(edit played, ticks_per_key) }
}

// Presses a key if one is needed, and waits until it's time for the next.
pub fn step(edit played: any Playable, ticks_per_key: Size = 1) {
  if played.wanted_move() is some(move) { played.make_move(move) }
  wait(edit played, ticks_per_key)
}

// This stops early if the rewind ends, so that a closing film is at its start.
fn wait(edit played: any Playable, ticks: Size) {
  for _ in 0..ticks {
    if played.is_rewinding() { played.pass_tick() }
  }
}

// Goes for the most urgent piece that's off course, gets behind it and pats it.
pub fn next_move(round: Round) -> Move? {
  pieces = round.loose_pieces()
  piece = try pieces.last_where(loose => round.drift(loose) != 0)
  if round.target() is some(near) and round.drift(near) * round.cat.facing.sign < 0 { return :pat }

  push: Side = if round.drift(piece) < 0 { :right } else { :left }
  ahead = (round.pose(piece).at.x - round.cat.x) * F64(push.sign)
  back: Side = if push is :right { :left } else { :right }

  // Turning around takes a step, so it goes a little past the piece first.
  if round.cat.facing == back {
    return :dart(if ahead < 2.0 { back } else { push })
  }

  if ahead < -2.0 { :dart(back) } else if ahead > 10.0 { :dart(push) } else { :leap }
}

// A key for each tick of the longest round, as if a real cat were on the keyboard.
pub fn mashed_keys(seed: u32) -> List<Move> {
  var rng = random.new(seed), keys = List<Move>()
  while keys.size < 1300 {
    // A run of one move takes the cat around the room, where single ones would cancel out.
    move = [Move.dart(:left), Move.dart(:right), Move.leap][rng.below(3)]
    for _ in 0..rng.between(1, 30) {
      keys.push(if rng.chance(0.3) { Move.pat } else { move })
    }
  }

  keys
}

// Mashes keys through a round, and stops to look every few ticks.
pub fn watch_mashed(index: LevelIndex, seed: u32, night: Night = 1, look: fn(Round)) {
  var round = lone_round(index, seed, night)
  for ticks, move in mashed_keys(seed) {
    if round.is_over() { return }
    has_sparks = round.outcomes.any(outcome => outcome.age < 12)
    if ticks % 11 == 0 or (has_sparks and ticks % 2 == 0) { look(round) }
    round.play(move)
    round.tick()
  }
}
