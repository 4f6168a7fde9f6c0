// A whole game, which is a round for each vase, or in Nine Lives for each vase of each night.
import random
import ./best { Best, Entry }
import ./film
import ./level { LevelIndex, Night, levels }
import ./repair { Repair }
import ./round { Move, Round }
import ./run { Run, VaseScore }

// These come in order. A film's phase counts the ticks that it has run for.
pub type Phase =
  | title
  | briefing  // Only Nine Lives has this.
  | opening_film(Size)
  | ready  // Time is stopped until the cat's first move.
  | rewinding
  | paused
  | closing_film(Size)
  | score
  | tally

// What came of recording a run.
pub type Record =
  | pending
  | ranked(Size?)  // It has this position among the best, or none if five stand ahead of it.
  | unsaved

pub data UnsavedRun { entry: Entry, reason: Text }

pub type Game {
  pub readonly seed: u32,
  pub readonly phase: Phase = :title,
  pub readonly night: Night = 1,
  pub readonly level_index: LevelIndex = 0,
  pub readonly round: Round,
  // How each of this night's earlier vases ended up.
  pub readonly finished: List<Repair> = [],
  // This is none in the ordinary game.
  pub readonly run: Run? = none,
  pub readonly record: Record = :pending,
  pub readonly best: Best = Best.new(),
  // The runs of this sitting that couldn't be saved, oldest first.
  pub readonly unsaved_runs: List<UnsavedRun> = [],
}
  claim @round.is_up_to_date()
  claim if @phase is :title {
    @night == 1 and @level_index == 0 and @run is none and @finished.is_empty()
  }
  // A run has one score for each vase whose rewind has ended.
  claim if @run is some(run) {
    run.scores.size == @earlier_vases() + if @is_rewound() { 1 } else { 0 }
  }
  // Only time and a retry change a run, until the player leaves its last screen.
  claim every pub method except [tick, retry] {
    if old @run is not none and old @phase is not :tally { @run == old @run }
  }
  // Nothing changes a run once it's due to be recorded.
  claim every pub method {
    if (old self).is_final() { @run is none or (@run == old @run and @is_final()) }
  }
  // A vase joins the finished only as the player leaves its card, when no more tries can follow.
  claim every pub method except [go_on] { @finished == old @finished }
  claim if @run is not none {
    @finished.size == @level_index + if @phase is :tally { 1 } else { 0 }
  }
  // A run that has been recorded stays so.
  claim every pub method {
    if old @record is not :pending { @record is not :pending or @run is none }
  }
  // Not even a new game forgets a run that couldn't be saved.
  claim every pub method except [note_unsaved] { @unsaved_runs == old @unsaved_runs }

spec fn Game.earlier_vases(self) -> Int { 5 * (@night - 1) + @level_index }

spec fn Game.is_rewound(self) -> Bool { @phase is :closing_film(_) | :score | :tally }

spec fn Game.allows_paid_retry(self) -> Bool {
  has_hole = any cell in 0..@round.repair.owners.size { @round.repair.is_hole(cell) }
  is_in_time = @phase is :rewinding | :paused or (@phase is :closing_film(_) | :score and has_hole)
  is_in_time and @run is some(run) and run.lives >= 2
}

spec fn Game.is_final(self) -> Bool {
  has_ended = @is_rewound() and @run is some(run) and (run.lives == 0 or run.scores.size == 25)
  has_ended and not @allows_paid_retry()
}

pub fn Game.new(seed: u32, take best: Best = Best.new()) -> Game {
  Game { seed, round: new_round(seed, 0), best }
}

fn new_round(seed: u32, index: LevelIndex, night: Night = 1) -> Round {
  var rng = random.stream(seed, (night - 1) * levels.size + index)
  Round.new(levels[index].on_night(night), edit rng)
}

pub fn Game.has_vase_in_play(self) -> Bool { @phase is not :title | :briefing | :tally }

pub fn Game.is_moving(self) -> Bool { @phase is :opening_film(_) | :rewinding | :closing_film(_) }

pub fn Game.tick(edit self) {
  // Only the shards that are newly lost cost lives, and only a whole vase gives one back.
  claim if old @run is some(was) {
    lost = @round.repair.missed_shards() - (old @round).repair.missed_shards()
    has_ended = @is_rewound() and not (old self).is_rewound()
    bonus = if has_ended and @round.repair.percent_saved() == 100 { 1 } else { 0 }
    lost >= 0 and @run is some(run) and run.lives == min(max(was.lives - lost, 0) + bonus, 9)
  }

  // A vase is scored as its rewind ends, and no earlier score changes.
  claim if old @run is some(was) and @run is some(run) {
    if @is_rewound() and not (old self).is_rewound() {
      percent = @round.repair.percent_saved()
      run.scores
        == was.scores + [VaseScore { night: @night, percent, was_fumbled: @round.has_fumbled }]
    } else {
      run.scores == was.scores
    }
  }

  match @phase {
    :opening_film(ticks) => @phase = if @has_film_ended(ticks) {
      :ready
    } else {
      :opening_film(ticks + 1)
    }
    :rewinding => @rewind()
    :closing_film(ticks) => @phase = if @has_film_ended(ticks) {
      :score
    } else {
      :closing_film(ticks + 1)
    }
    :title | :briefing | :ready | :paused | :score | :tally => {}
  }
}

fn Game.rewind(edit self) {
  proved require @phase is :rewinding

  missed_before = @round.repair.missed_shard_count()
  @round.tick()
  newly_missed = @round.repair.missed_shard_count() - missed_before
  if newly_missed > 0 and edit @run is some(run) { run.lose_piece(newly_missed) }
  if not @round.is_over() { return }

  @phase = :closing_film(0)
  if edit @run is some(run) {
    percent = @round.repair.percent_saved()
    run.finish_vase(VaseScore { night: @night, percent, was_fumbled: @round.has_fumbled })
  }
}

fn Game.has_film_ended(self, ticks: Size) -> Bool {
  film.time_after(ticks) >= @round.accident.end_time()
}

pub fn Game.play(edit self, move: Move) {
  if @phase is :ready | :rewinding | :paused {
    @phase = :rewinding
    @round.play(move)
  }
}

pub fn Game.toggle_pause(edit self) {
  if @phase is :rewinding { @phase = :paused } else if @phase is :paused { @phase = :rewinding }
}

pub fn Game.choose_nine_lives(edit self) {
  if @phase is not :title { return }
  @run = Run.new()
  @phase = :briefing
}

// Goes on to whatever is next, which skips a film.
pub fn Game.go_on(edit self) {
  claim if old @phase is :score and @night == old @night {
    @finished == old @finished + [(old @round).repair]
  }

  claim if old @phase is not :score | :tally { @finished == old @finished }

  match @phase {
    :title | :briefing => @phase = :opening_film(0)
    :opening_film(_) => @phase = :ready
    :ready | :rewinding | :paused => @phase = :rewinding
    :closing_film(_) => @phase = :score
    :score => @next_vase()
    :tally => self = Game { ..Game.new(@seed +% 1, @best), unsaved_runs: @unsaved_runs }
  }
}

fn Game.next_vase(edit self) {
  proved require @phase is :score

  @finished.push(@round.repair)
  next_index = LevelIndex.of(@level_index + 1)
  goes_on = if @run is some(run) { run.goes_on() } else { next_index is not none }
  if not goes_on {
    @phase = :tally
    return
  }

  if next_index is some(index) {
    @level_index = index
  } else {
    @night += 1
    @level_index = 0
    @finished.clear()
  }

  @round = new_round(@seed, @level_index, @night)
  @phase = :opening_film(0)
}

pub fn Game.can_retry(self) -> Bool {
  claim if @run is not none { result == @allows_paid_retry() }

  run = @run else return @phase is not :title | :tally
  run.can_afford_retry() and match @phase {
    :rewinding | :paused => true
    :closing_film(_) | :score => @round.repair.percent_saved() < 100
    :title | :briefing | :opening_film(_) | :ready | :tally => false
  }
}

// Starts the same accident's rewind again.
pub fn Game.retry(edit self) {
  // A retry takes one life, but never the last. Only the earlier vases keep their scores.
  claim if old @run is some(was) {
    if (old self).allows_paid_retry() {
      @phase is :ready
        and @earlier_vases() == (old self).earlier_vases()
        and @run is some(run)
        and run.lives == was.lives - 1 >= 1
        and run.scores == was.scores[..@earlier_vases()]
    } else {
      identical(self, old self)
    }
  }

  if not @can_retry() { return }
  if edit @run is some(run) {
    run.pay_for_retry()
    if @phase is :closing_film(_) | :score { run.take_back_vase() }
  }

  @round = new_round(@seed, @level_index, @night)
  @phase = :ready
}

// Returns what would be recorded if the player left now.
pub fn Game.unrecorded_run(self) -> Entry? {
  run = try @run
  if @record is not :pending or run.scores.is_empty() { return none }
  Entry { points: run.points(), vases: run.scores.size, seed: @seed }
}

// Returns whether a run has ended, with no retry left, and has yet to be recorded.
pub fn Game.is_record_due(self) -> Bool {
  claim result == (@record is :pending and @is_final())

  run = @run else return false
  is_scored = @phase is :closing_film(_) | :score | :tally
  @record is :pending and is_scored and not run.goes_on() and not @can_retry()
}

pub fn Game.note_ranked(edit self, best: Best, place: Size?) {
  @best = best
  @record = :ranked(place)
}

pub fn Game.note_unsaved(edit self, entry: Entry, reason: Str) {
  @record = :unsaved
  @unsaved_runs.push(UnsavedRun { entry, reason })
}
