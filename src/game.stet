// A whole game, which is a round for each vase.
import random
import ./film
import ./level { LevelIndex, Night, levels }
import ./repair { Repair }
import ./round { Move, Round }

// These come in order. A film's phase counts the ticks that it has run for.
pub type Phase =
  | title
  | opening_film(Size)
  | ready  // Time is stopped until the cat's first move.
  | rewinding
  | paused
  | closing_film(Size)
  | score
  | tally

pub type Game {
  seed: u32,
  pub readonly phase: Phase = :title,
  pub readonly level_index: LevelIndex = 0,
  pub readonly round: Round,
  // How each of the earlier vases ended up.
  pub readonly finished: List<Repair> = [],
}
  claim @round.is_up_to_date()

pub fn Game.new(seed: u32) -> Game { Game { seed, round: new_round(seed, 0) } }

fn new_round(seed: u32, index: LevelIndex, night: Night = 1) -> Round {
  var rng = random.stream(seed, (night - 1) * levels.size + index)
  Round.new(levels[index].on_night(night), edit rng)
}

pub fn Game.is_moving(self) -> Bool { @phase is :opening_film(_) | :rewinding | :closing_film(_) }

pub fn Game.tick(edit self) {
  match @phase {
    :opening_film(ticks) => @phase = if @has_film_ended(ticks) {
      :ready
    } else {
      :opening_film(ticks + 1)
    }
    :rewinding => {
      @round.tick()
      if @round.is_over() { @phase = :closing_film(0) }
    }
    :closing_film(ticks) => @phase = if @has_film_ended(ticks) {
      :score
    } else {
      :closing_film(ticks + 1)
    }
    :title | :ready | :paused | :score | :tally => {}
  }
}

fn Game.has_film_ended(self, ticks: Size) -> Bool {
  film.time_after(ticks) >= @round.accident.end_time()
}

pub fn Game.play(edit self, move: Move) {
  if @phase is :ready | :rewinding | :paused {
    @phase = :rewinding
    @round.play(move)
  }
}

pub fn Game.toggle_pause(edit self) {
  if @phase is :rewinding { @phase = :paused } else if @phase is :paused { @phase = :rewinding }
}

// Goes on to whatever is next, which skips a film.
pub fn Game.go_on(edit self) {
  match @phase {
    :title => @phase = :opening_film(0)
    :opening_film(_) => @phase = :ready
    :ready | :rewinding | :paused => @phase = :rewinding
    :closing_film(_) => @phase = :score
    :score => @next_vase()
    :tally => self = Game.new(@seed +% 1)
  }
}

fn Game.next_vase(edit self) {
  @finished.push(@round.repair)
  @level_index = LevelIndex.of(@level_index + 1) else {
    @phase = :tally
    return
  }

  @round = new_round(@seed, @level_index)
  @phase = :opening_film(0)
}

// Starts the same accident's rewind again.
pub fn Game.retry(edit self) {
  if @phase is :title | :tally { return }
  @round = new_round(@seed, @level_index)
  @phase = :ready
}
