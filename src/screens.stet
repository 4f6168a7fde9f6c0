// Puts the picture and the words together for each phase of the game.
import extra/tui { Frame }
import ./film
import ./game { Game, Phase }
import ./hud
import ./level { levels }
import ./picture { Picture, ink }
import ./room
import ./run { Run }
import ./scene

// There are two rows of text above the room, and one below it.
const text_rows = 3
const room_rows = room.height / 2

// Returns none if the game doesn't fit at all.
pub fn largest_scale(columns: Size, rows: Size) -> Size? {
  scale = min(columns / room.width, (rows - text_rows) / room_rows)
  if scale >= 1 { scale } else { none }
}

pub fn draw(game: Game, scale: Size, has_color: Bool = true) -> Frame {
  var frame = Frame.new((room.width * scale, room_rows * scale + text_rows))
  hud.put_line(edit frame, 0, heading(game), time_sign(game))
  if game.phase is :title | :briefing | :tally {
    hud.put_line(edit frame, 1, "", "")
  } else {
    hud.put_timeline(edit frame, 1, game.round, shown_time(game))
  }

  var picture = picture_of(game)
  if not has_color { picture.remove_color() }
  frame.put_frame(0, 2, picture.to_frame(scale))
  hud.put_line(edit frame, frame.rows - 1, caption(game), keys(game))
  frame
}

fn shown_time(game: Game) -> F64 {
  match game.phase {
    :opening_film(ticks) | :closing_film(ticks) => film.time_after(ticks)
    :ready | :rewinding | :paused => game.round.time()
    :title | :briefing | :score | :tally => film.start_time
  }
}

fn picture_of(game: Game) -> Picture {
  var picture = match game.phase {
    :title | :opening_film(_) | :closing_film(_) | :score =>
      scene.forward(game.round, shown_time(game))
    :ready | :rewinding | :paused => scene.backward(game.round)
    :briefing | :tally => scene.collection(game.finished)
  }

  match game.phase {
    :title => add_card(edit picture, 55, 25, title_card(game))
    :briefing => add_card(edit picture, 40, 14, nine_lives_rules)
    :ready if game.night == 1 and game.level_index == 0 =>
      add_card(edit picture, 40, 8, instructions)
    :score => add_card(edit picture, 54, 24, score_card(game))
    :tally => match game.run {
      some(run) => add_card(edit picture, 48, 32, last_card(game, run))
      none => add_card(edit picture, 46, 28, tally_card(game))
    }
    else => {}
  }

  picture
}

fn add_card(edit picture: Picture, x: Int, y: Int, text: Str) {
  padded = text.lines().map(line => "  {line}  ").join("\n")
  picture.label(x, y, " \n{padded}\n ", ink(0x33242a, on: 0xf0e6d2))
}

const story = """
  UNBREAK THE VASE

  You are a cat, and it is right there.
  Luckily, time can be wound back.
  Press Enter to do what you must.
  Press n for Nine Lives, a long run.
  """

const nine_lives_rules = """
  NINE LIVES

  The humans are away for five nights, and each night has five vases.
  Every night they break into more pieces, and you have less time.

  You have nine lives. Finish all 25 vases with a life left to win.
  Each shard that you lose costs one, and a whole vase gives one back.
  For one life, but not your last, r retries a vase in its rewind. If
  it has a hole, r also works in the closing film and on the score card.

  A vase's latest try earns points: its percent times the night's number.
  Clean paws double that: make it whole, and pat no tag marked ! !.

  Press Enter to begin.
  """

const instructions = """
  The shards have been nudged off course. Get behind each one and pat it
  with Space, once for each arrow on its tag. Space hits the marked tag:
  in [ ] the pat brings it nearer its course, and in ! ! it doesn't.
  Pieces with the same letter must meet before the dot on the timeline
  gets back to that letter. Start with A. The last break is worth about
  half the vase, and often needs a pat in mid-leap: press ↑, then Space.
  """

fn title_card(game: Game) -> Text {
  best = game.best.entries.first().map(entry => "   Best score {entry.points}") else ""
  "{story}\n\nSeed {game.seed}{best}"
}

fn score_card(game: Game) -> Text {
  percent = game.round.repair.percent_saved()
  verdict = "You saved {percent}% of the vase.\n{remark(percent)}"
  run = game.run else return verdict
  score = run.scores.last() else panic("a vase is scored as its rewind ends")
  (praise, factor) = if score.has_clean_paws() {
    ("Clean paws count double!\n", " × 2")
  } else {
    ("", "")
  }

  """
    {verdict}

    {praise}{score.percent} × night {score.night}{factor} = {score.points()} points
    That makes {run.points()} in all.
    """
}

fn tally_card(game: Game) -> Text {
  whole = game.finished.count(mending => mending.percent_saved() == 100)
  ending = if whole == levels.size { "Who's a good cat?" } else { "Blame the dog." }
  """
    The humans are home.
    They find {whole} of {levels.size} vases whole. {ending}
    Seed {game.seed}
    """
}

fn last_card(game: Game, run: Run) -> Text {
  verdict = if run.is_won() { "You won! Who's a good cat?" } else { "You lost. No lives are left." }
  warning = if game.record is :unsaved { " This run wasn't saved." } else { "" }
  var card = "{verdict}\nYou made {run.points()} points.{warning}"
  if not game.best.entries.is_empty() { card.add("\nBest  Points  Vases        Seed") }
  for place, entry in game.best.entries {
    columns = [(place + 1, 4), (entry.points, 8), (entry.vases, 7), (Int(entry.seed), 12)]
    card.add("\n" + columns.map(((number, width)) => "{number}".pad_start(width)).join(""))
    if game.record == :ranked(place) { card.add("  < this run") }
  }

  card
}

table remark(percent: Int) -> Str {
  100     => "Not a scratch. What accident?"
  80..=99 => "Turn that side to the wall."
  50..=79 => "It would do for dried flowers."
  else    => "It is now mostly air."
}

fn heading(game: Game) -> Text {
  if game.phase is :title | :briefing | :tally { return "Unbreak the Vase" }
  vase = "Vase {game.level_index + 1} of {levels.size}: {game.round.level.vase.title}"
  run = game.run else return vase
  "Night {game.night}  {vase}  Lives {run.lives}  Points {run.points()}"
}

fn time_sign(game: Game) -> Str {
  match game.phase {
    :opening_film(_) | :closing_film(_) => "PLAY >"
    :ready => "READY"
    :paused => "PAUSED"
    :rewinding => if game.round.is_hurrying() { "<<<< REWIND" } else { "<< REWIND" }
    :title | :briefing | :score | :tally => ""
  }
}

fn caption(game: Game) -> Text {
  match game.phase {
    :opening_film(_) => if shown_time(game) < 0.0 { "It's so near the edge." } else { "Oops." }
    :ready => "Move to start."
    :rewinding | :paused => cost_news(game, 0) else hud.advice(game.round)
    :closing_film(ticks) => cost_news(game, ticks) else "The accident, as you repaired it."
    :title | :briefing | :score | :tally => ""
  }
}

fn cost_news(game: Game, film_ticks: Size) -> Text? {
  run = try game.run
  hud.cost_news(game.round, run.latest_cost, film_ticks)
}

fn keys(game: Game) -> Str {
  if game.run is none { return usual_keys(game.phase) }
  keys_in_run(game.phase, game.can_retry())
}

table keys_in_run(phase: Phase, can_retry: Bool) -> Str {
  :rewinding       | true  => "←→↑ move  Space pat  p pause  r retry  q quit"
  :paused          | true  => "p go on  r retry for a life  q quit"
  :paused          | false => "p go on  q quit"
  :closing_film(_) | true  => "Enter skip  r retry for a life  q quit"
  :score           | true  => "Enter go on  r retry for a life  q quit"
  :score           | false => "Enter go on  q quit"
  _                | _     => usual_keys(phase)
}

table usual_keys(phase: Phase) -> Str {
  :title                               => "Enter start  q quit"
  :briefing                            => "Enter begin  q quit"
  :opening_film(_) or :closing_film(_) => "Enter skip  q quit"
  :ready or :rewinding                 => "←→ dart  ↑ leap  Space pat  p pause  q quit"
  :paused                              => "p go on  r retry  q quit"
  :score                               => "Enter go on  r retry  q quit"
  :tally                               => "Enter new game  q quit"
}

expect largest_scale(80, 24) == 1 and largest_scale(160, 44) == 1 and largest_scale(160, 45) == 2
