// The lives and points of a run of Nine Lives.
import ./level { Night, levels, night_count }

pub const max_lives = 9
pub const vase_count = night_count * levels.size

pub type Lives = Int where 0 <= it <= max_lives

// How a vase ended up. It was fumbled if a pat in its last try hit a piece that it didn't help.
pub data VaseScore { night: Night, percent: Int, was_fumbled: Bool }

pub fn VaseScore.is_whole(self) -> Bool { @percent == 100 }

pub fn VaseScore.has_clean_paws(self) -> Bool { @is_whole() and not @was_fumbled }

spec fn VaseScore.earned(self) -> Int {
  if @percent == 100 and not @was_fumbled { 200 * @night } else { @percent * @night }
}

pub fn VaseScore.points(self) -> Int {
  claim result == @earned()

  @percent * @night * if @has_clean_paws() { 2 } else { 1 }
}

pub type Run {
  pub readonly lives: Lives = max_lives,
  // How many lives the latest lost piece took.
  pub readonly latest_cost: Lives = 0,
  // This has an item for each vase whose rewind has ended.
  pub readonly scores: List<VaseScore> = [],
}

pub fn Run.new() -> Run { Run {} }

pub fn Run.points(self) -> Int {
  claim result == @scores.sum(score => score.earned())

  @scores.sum(score => score.points())
}

pub fn Run.lose_piece(edit self, shard_count: Size) {
  @latest_cost = min(shard_count, @lives)
  @lives -= @latest_cost
}

pub fn Run.can_afford_retry(self) -> Bool { @lives >= 2 }

pub fn Run.pay_for_retry(edit self) {
  require @can_afford_retry()

  @lives -= 1
}

pub fn Run.finish_vase(edit self, score: VaseScore) {
  @scores.push(score)
  if score.is_whole() { @lives = min(@lives + 1, max_lives) }
}

// Makes the latest vase unfinished again. It keeps the lives that it took.
pub fn Run.take_back_vase(edit self) { _ = @scores.pop() else panic("no vase has been finished") }

// Returns whether another vase follows the one that has just been finished.
pub fn Run.goes_on(self) -> Bool { @lives > 0 and @scores.size < vase_count }

pub fn Run.is_won(self) -> Bool { @lives > 0 and @scores.size == vase_count }
