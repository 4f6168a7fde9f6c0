// The rows of text above and below the room.
import extra/tui { Frame, Style }
import ./breaks { Piece }
import ./course
import ./palette { bad, badge, good, text_style }
import ./round { Outcome, Round }
import ./shape { nearest }

const bright = text_style(0xf0e6d2)
const muted = text_style(0x9aa0b8)

const news_ticks = 45

pub fn put_line(edit frame: Frame, row: Int, left: Str, right: Str) {
  frame.put(0, row, " ".repeat(frame.columns), bright)
  frame.put(1, row, left, bright)
  frame.put(frame.columns - 1 - right.char_count(), row, right, muted)
}

// The accident from the shelf, at the left, to stillness, with a letter at each break's moment.
pub fn put_timeline(edit frame: Frame, row: Int, round: Round, time: F64) {
  length = frame.columns - 2
  now = place_on_timeline(round, time, length)
  put_line(edit frame, row, "━".repeat(now) + "●", "·".repeat(length - 1 - now))
  for broken in 0..round.level.break_count {
    (letter, color) = badge(broken, round.level.break_count)
    (text, style) = match round.outcomes.first_where(outcome => outcome.broken == broken) {
      none => (" {letter} ", Style { ..text_style(color), reverse: true })
      some(outcome) if outcome.lost is none => (" {letter}✓", text_style(good))
      some(_) => (" {letter}✗", text_style(bad))
    }

    // The moment is at the badge's right end, so it comes just as the dot gets there.
    frame.put(place_on_timeline(round, F64(broken), length) - 1, row, text, style)
  }
}

fn place_on_timeline(round: Round, time: F64, length: Int) -> Int {
  share = (time + course.fall_beats) / (round.accident.end_time() + course.fall_beats)
  nearest(share.clamp(0.0, 1.0) * F64(length - 1))
}

// Says what has just happened, or else what to do next.
pub fn advice(round: Round) -> Text {
  if round.outcomes.last() is some(latest) and is_news(latest) {
    if latest.lost is not none { return too_late(round, latest, "leaves a hole") }
    return "Clink! {letter_of(round, latest.broken)} is mended."
  }

  next = round.repair.next_break() else return "Up it goes!"
  if round.is_hurrying() { return "All on course." }
  "The {letter_of(round, next)} pieces must meet next."
}

// Says what the latest miss has cost a run, while that's news, even if a join has followed it.
pub fn cost_news(round: Round, latest_cost: Int, film_ticks: Size = 0) -> Text? {
  miss = try round.outcomes.last_where(outcome => outcome.lost is not none)
  if not is_news(miss, film_ticks) { return none }
  too_late(round, miss, "costs {latest_cost.with_noun("life", "lives")}")
}

// An outcome stops aging when the rewind ends, so the closing film's ticks are added to its age.
fn is_news(outcome: Outcome, film_ticks: Size = 0) -> Bool { outcome.age + film_ticks < news_ticks }

fn too_late(round: Round, miss: Outcome, consequence: Str) -> Text {
  "Too late! {letter_of(round, miss.broken)} {consequence}."
}

fn letter_of(round: Round, broken: Piece) -> Char { badge(broken, round.level.break_count).0 }
