// The five rounds of a game, from the easiest to the hardest.
import ./vase { Vase }

// `beat_ticks` is the time between two breaks, and no piece is nudged by more than `max_nudge`
// pats.
pub data Level { vase: Vase, break_count: Size, beat_ticks: Size, max_nudge: Size }

pub const levels = [
  Level { vase: :jug, break_count: 2, beat_ticks: 170, max_nudge: 2 },
  Level { vase: :amphora, break_count: 3, beat_ticks: 150, max_nudge: 2 },
  Level { vase: :bottle, break_count: 4, beat_ticks: 140, max_nudge: 3 },
  Level { vase: :urn, break_count: 5, beat_ticks: 130, max_nudge: 3 },
  Level { vase: :ming, break_count: 7, beat_ticks: 120, max_nudge: 3 },
]

pub type LevelIndex = Size where it < levels.size

// Nine Lives goes through the five rounds on each of its nights. The ordinary game is night 1.
pub const night_count = 5
pub type Night = Int where 1 <= it <= night_count

const max_breaks = 7

// Each night's time between breaks, as a percentage of the first night's.
const beat_percents = [100, 80, 60, 45, 35]

// Night 2 has to keep to a human pace, which leaves no time for three pats at each end of the room.
const second_night_nudge = 2

pub fn Level.on_night(self, night: Night) -> Level {
  Level {
    ..self,
    break_count: min(@break_count + night - 1, max_breaks),
    beat_ticks: @beat_ticks * beat_percents[night - 1] / 100,
    max_nudge: if night == 2 { second_night_nudge } else { @max_nudge },
  }
}

expect levels.all(level => level.on_night(1) == level)
expect levels.map(level => level.on_night(2).break_count) == [3, 4, 5, 6, 7]
expect levels.map(level => level.on_night(5).break_count) == [6, 7, 7, 7, 7]
expect [1, 2, 3, 4, 5].map(night => levels[0].on_night(night).beat_ticks) == [170, 136, 102, 76, 59]
