// The five rounds of a game, from the easiest to the hardest.
import ./vase { Vase }

// `beat_ticks` is the time between two breaks, and no piece is nudged by more than `max_nudge`
// pats.
pub data Level { vase: Vase, break_count: Size, beat_ticks: Size, max_nudge: Size }

pub const levels = [
  Level { vase: :jug, break_count: 2, beat_ticks: 170, max_nudge: 2 },
  Level { vase: :amphora, break_count: 3, beat_ticks: 150, max_nudge: 2 },
  Level { vase: :bottle, break_count: 4, beat_ticks: 140, max_nudge: 3 },
  Level { vase: :urn, break_count: 5, beat_ticks: 130, max_nudge: 3 },
  Level { vase: :ming, break_count: 7, beat_ticks: 120, max_nudge: 3 },
]

pub type LevelIndex = Size where it < levels.size
