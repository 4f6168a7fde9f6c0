// Which card lies over the room, and what it says. screens.stet says where it goes.
import ./game { Game }
import ./level { levels }
import ./run { Run }

// The last screen has `tally` in the ordinary game, and `end_of_run` in Nine Lives.
pub type Card = title | briefing | instructions | score | tally | end_of_run

// Returns the card that's shown now, with its text.
pub fn current(game: Game) -> (Card, Text)? {
  match game.phase {
    :title => (:title, title_card(game))
    :briefing => (:briefing, nine_lives_rules)
    :ready if game.night == 1 and game.level_index == 0 => (:instructions, instructions)
    :score => (:score, score_card(game))
    :tally => match game.run {
      some(run) => (:end_of_run, end_of_run_card(game, run))
      none => (:tally, tally_card(game))
    }
    :opening_film(_) | :ready | :rewinding | :paused | :closing_film(_) => none
  }
}

const story = """
  UNBREAK THE VASE

  You are a cat, and it is right there.
  Luckily, time can be wound back.
  Press Enter to do what you must.
  Press n for Nine Lives, a long run.
  """

const nine_lives_rules = """
  NINE LIVES

  The humans are away for five nights, and each night has five vases.
  Every night they break into more pieces, and you have less time.

  You have nine lives. Finish all 25 vases with a life left to win.
  Each shard that you lose costs one, and a whole vase gives one back.
  For one life, but not your last, r retries a vase in its rewind. If
  it has a hole, r also works in the closing film and on the score card.

  A vase's latest try earns points: its percent times the night's number.
  Clean paws double that: make it whole, and pat no tag marked ! !.

  Press Enter to begin.
  """

const instructions = """
  The shards have been nudged off course. Get behind each one and pat it
  with Space, once for each arrow on its tag. Space hits the marked tag:
  in [ ] the pat brings it nearer its course, and in ! ! it doesn't.
  Pieces with the same letter must meet before the dot on the timeline
  gets back to that letter. Start with A. The last break is worth about
  half the vase, and often needs a pat in mid-leap: press ↑, then Space.
  """

fn title_card(game: Game) -> Text {
  best = game.best.entries.first().map(entry => "   Best score {entry.points}") else ""
  "{story}\n\nSeed {game.seed}{best}"
}

fn score_card(game: Game) -> Text {
  percent = game.round.repair.percent_saved()
  verdict = "You saved {percent}% of the vase.\n{remark(percent)}"
  run = game.run else return verdict
  score = run.scores.last() else panic("a vase is scored as its rewind ends")
  (praise, factor) = if score.has_clean_paws() {
    ("Clean paws count double!\n", " × 2")
  } else {
    ("", "")
  }

  """
    {verdict}

    {praise}{score.percent} × night {score.night}{factor} = {score.points()} points
    That makes {run.points()} in all.
    """
}

table remark(percent: Int) -> Str {
  100     => "Not a scratch. What accident?"
  80..=99 => "Turn that side to the wall."
  50..=79 => "It would do for dried flowers."
  else    => "It is now mostly air."
}

fn tally_card(game: Game) -> Text {
  whole = game.finished.count(mending => mending.percent_saved() == 100)
  ending = if whole == levels.size { "Who's a good cat?" } else { "Blame the dog." }
  """
    The humans are home.
    They find {whole} of {levels.size} vases whole. {ending}
    Seed {game.seed}
    """
}

fn end_of_run_card(game: Game, run: Run) -> Text {
  verdict = if run.is_won() { "You won! Who's a good cat?" } else { "You lost. No lives are left." }
  warning = if game.record is :unsaved { " This run wasn't saved." } else { "" }
  var card = "{verdict}\nYou made {run.points()} points.{warning}"
  if not game.best.entries.is_empty() { card.add("\nBest  Points  Vases        Seed") }
  for place, entry in game.best.entries {
    columns = [(place + 1, 4), (entry.points, 8), (entry.vases, 7), (Int(entry.seed), 12)]
    card.add("\n" + columns.map(((number, width)) => "{number}".pad_start(width)).join(""))
    if game.record == :ranked(place) { card.add("  < this run") }
  }

  card
}
