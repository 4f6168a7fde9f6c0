// Puts the picture and the words together for each phase of the game.
import extra/tui { Frame }
import ./cards { Card }
import ./film
import ./game { Game, Phase }
import ./hud
import ./level { levels }
import ./picture { Picture, ink }
import ./room
import ./scene

// There are two rows of text above the room, and one below it.
const text_rows = 3
const room_rows = room.height / 2

// Returns none if the game doesn't fit at all.
pub fn largest_scale(columns: Size, rows: Size) -> Size? {
  scale = min(columns / room.width, (rows - text_rows) / room_rows)
  if scale >= 1 { scale } else { none }
}

pub fn draw(game: Game, scale: Size, has_color: Bool = true) -> Frame {
  var frame = Frame.new((room.width * scale, room_rows * scale + text_rows))
  hud.put_line(edit frame, 0, heading(game), time_sign(game))
  if game.has_vase_in_play() {
    hud.put_timeline(edit frame, 1, game.round, shown_time(game))
  } else {
    hud.put_line(edit frame, 1, "", "")
  }

  var picture = picture_of(game)
  if not has_color { picture.remove_color() }
  frame.put_frame(0, 2, picture.to_frame(scale))
  hints = key_hints(game.phase, retry_cost(game))
  hud.put_line(edit frame, frame.rows - 1, caption(game), hints)
  frame
}

fn shown_time(game: Game) -> F64 {
  match game.phase {
    :opening_film(ticks) | :closing_film(ticks) => film.time_after(ticks)
    :ready | :rewinding | :paused => game.round.time()
    :title | :briefing | :score | :tally => film.start_time
  }
}

fn picture_of(game: Game) -> Picture {
  var picture = match game.phase {
    :title | :opening_film(_) | :closing_film(_) | :score =>
      scene.forward(game.round, shown_time(game))
    :ready | :rewinding | :paused => scene.backward(game.round)
    :briefing | :tally => scene.collection(game.finished)
  }

  if cards.current(game) is some((card, text)) { add_card(edit picture, card, text) }
  picture
}

// Where each card's middle goes, as (x, y) in the room's pixels.
table middle_of(card: Card) -> (Int, Int) {
  :title        => (55, 25)  // to the right of the shelf
  :briefing     => (40, 14)  // above the cat on the floor
  :instructions => (40, 8)   // above the shards, their tags and the cat
  :score        => (54, 24)  // to the right of the vase that it scores
  :tally        => (46, 28)  // below the row of vases, and beside the cat
  :end_of_run   => (48, 32)  // the same, with room for the five best runs
}

fn add_card(edit picture: Picture, card: Card, text: Str) {
  (x, y) = middle_of(card)
  padded = text.lines().map(line => "  {line}  ").join("\n")
  picture.label(x, y, " \n{padded}\n ", ink(0x33242a, on: 0xf0e6d2))
}

fn heading(game: Game) -> Text {
  if not game.has_vase_in_play() { return "Unbreak the Vase" }
  vase = "Vase {game.level_index + 1} of {levels.size}: {game.round.level.vase.title}"
  run = game.run else return vase
  "Night {game.night}  {vase}  Lives {run.lives}  Points {run.points()}"
}

fn time_sign(game: Game) -> Str {
  match game.phase {
    :opening_film(_) | :closing_film(_) => "PLAY >"
    :ready => "READY"
    :paused => "PAUSED"
    :rewinding => if game.round.is_hurrying() { "<<<< REWIND" } else { "<< REWIND" }
    :title | :briefing | :score | :tally => ""
  }
}

fn caption(game: Game) -> Text {
  match game.phase {
    :opening_film(_) => if shown_time(game) < 0.0 { "It's so near the edge." } else { "Oops." }
    :ready => "Move to start."
    :rewinding | :paused => cost_news(game, 0) else hud.advice(game.round)
    :closing_film(ticks) => cost_news(game, ticks) else "The accident, as you repaired it."
    :title | :briefing | :score | :tally => ""
  }
}

fn cost_news(game: Game, film_ticks: Size) -> Text? {
  run = try game.run
  hud.cost_news(game.round, run.latest_cost, film_ticks)
}

type RetryCost = unavailable | free | one_life

fn retry_cost(game: Game) -> RetryCost {
  if not game.can_retry() { :unavailable } else if game.run is none { :free } else { :one_life }
}

// A paid retry is offered wherever it works, and a free one only in a pause or on the score card.
table key_hints(phase: Phase, retry: RetryCost) -> Str {
  :title               | _            => "Enter start  q quit"
  :briefing            | _            => "Enter begin  q quit"
  :opening_film(_)     | _            => "Enter skip  q quit"
  :rewinding           | :one_life    => "←→↑ move  Space pat  p pause  r retry  q quit"
  :ready or :rewinding | _            => "←→ dart  ↑ leap  Space pat  p pause  q quit"
  :paused              | :one_life    => "p go on  r retry for a life  q quit"
  :paused              | :free        => "p go on  r retry  q quit"
  :paused              | :unavailable => "p go on  q quit"
  :closing_film(_)     | :one_life    => "Enter skip  r retry for a life  q quit"
  :closing_film(_)     | _            => "Enter skip  q quit"
  :score               | :one_life    => "Enter go on  r retry for a life  q quit"
  :score               | :free        => "Enter go on  r retry  q quit"
  :score               | :unavailable => "Enter go on  q quit"
  :tally               | _            => "Enter new game  q quit"
}

expect largest_scale(80, 24) == 1 and largest_scale(160, 44) == 1 and largest_scale(160, 45) == 2
