// Puts the picture and the words together for each phase of the game.
import extra/tui { Frame }
import ./film
import ./game { Game, Phase }
import ./hud
import ./level { levels }
import ./picture { Picture, ink }
import ./room
import ./scene

// There are two rows of text above the room, and one below it.
const text_rows = 3
const room_rows = room.height / 2

// Returns none if the game doesn't fit at all.
pub fn largest_scale(columns: Size, rows: Size) -> Size? {
  scale = min(columns / room.width, (rows - text_rows) / room_rows)
  if scale >= 1 { scale } else { none }
}

pub fn draw(playing: Game, scale: Size, has_color: Bool = true) -> Frame {
  var frame = Frame.new((room.width * scale, room_rows * scale + text_rows))
  hud.put_line(edit frame, 0, heading(playing), time_sign(playing))
  if playing.phase is :title | :briefing | :tally {
    hud.put_line(edit frame, 1, "", "")
  } else {
    hud.put_timeline(edit frame, 1, playing.round, shown_time(playing))
  }

  var picture = picture_of(playing)
  if not has_color { picture.remove_color() }
  frame.put_frame(0, 2, picture.to_frame(scale))
  hud.put_line(edit frame, frame.rows - 1, caption(playing), keys(playing.phase))
  frame
}

fn shown_time(playing: Game) -> F64 {
  match playing.phase {
    :opening_film(ticks) | :closing_film(ticks) => film.time_after(ticks)
    :ready | :rewinding | :paused => playing.round.time()
    :title | :briefing | :score | :tally => film.start_time
  }
}

fn picture_of(playing: Game) -> Picture {
  var picture = match playing.phase {
    :title | :briefing | :opening_film(_) | :closing_film(_) | :score =>
      scene.forward(playing.round, shown_time(playing))
    :ready | :rewinding | :paused => scene.backward(playing.round)
    :tally => scene.collection(playing.finished)
  }

  match playing.phase {
    :title => add_card(edit picture, 55, 25, story)
    :briefing => add_card(edit picture, 40, 20, nine_lives_rules)
    :ready if playing.level_index == 0 => add_card(edit picture, 40, 8, instructions)
    :score => {
      percent = playing.round.repair.percent_saved()
      add_card(edit picture, 54, 24, "You saved {percent}% of the vase.\n{remark(percent)}")
    }
    :tally => {
      whole = playing.finished.count(mending => mending.percent_saved() == 100)
      ending = if whole == levels.size { "Who's a good cat?" } else { "Blame the dog." }
      add_card(
        edit picture,
        46,
        28,
        "The humans are home.\nThey find {whole} of {levels.size} vases whole. {ending}",
      )
    }
    else => {}
  }

  picture
}

fn add_card(edit picture: Picture, x: Int, y: Int, text: Str) {
  padded = text.lines().map(line => "  {line}  ").join("\n")
  picture.label(x, y, " \n{padded}\n ", ink(0x33242a, on: 0xf0e6d2))
}

const story = """
  UNBREAK THE VASE

  You are a cat, and it is right there.
  Luckily, time can be wound back.
  Press Enter to do what you must.
  """

const nine_lives_rules = """
  NINE LIVES

  The humans are away for five nights, and each night has five vases.
  Every night they break into more pieces, and you have less time.

  You have nine lives. Each shard that you lose costs one, and a whole
  vase gives one back. In a rewind, r starts it again for one life.
  Finish all 25 vases with a life left to win.

  A vase earns its percent times the night's number, in points.
  Clean paws double that: make it whole, and pat no tag marked ! !.

  Press Enter to begin.
  """

const instructions = """
  The shards have been nudged off course. Get behind each one and pat it
  with Space, once for each arrow on its tag. Space hits the marked tag:
  in [ ] the pat brings it nearer its course, and in ! ! it doesn't.
  Pieces with the same letter must meet before the dot on the timeline
  gets back to that letter. Start with A. The last break is worth about
  half the vase, and often needs a pat in mid-leap: press ↑, then Space.
  """

table remark(percent: Int) -> Str {
  100     => "Not a scratch. What accident?"
  80..=99 => "Turn that side to the wall."
  50..=79 => "It would do for dried flowers."
  else    => "It is now mostly air."
}

fn heading(playing: Game) -> Text {
  if playing.phase is :title | :tally { return "Unbreak the Vase" }
  "Vase {playing.level_index + 1} of {levels.size}: {playing.round.level.vase.title}"
}

fn time_sign(playing: Game) -> Str {
  match playing.phase {
    :opening_film(_) | :closing_film(_) => "PLAY >"
    :ready => "READY"
    :paused => "PAUSED"
    :rewinding => if playing.round.is_hurrying() { "<<<< REWIND" } else { "<< REWIND" }
    :title | :briefing | :score | :tally => ""
  }
}

fn caption(playing: Game) -> Text {
  match playing.phase {
    :opening_film(_) => if shown_time(playing) < 0.0 { "It's so near the edge." } else { "Oops." }
    :ready => "Move to start."
    :rewinding | :paused => hud.advice(playing.round)
    :closing_film(_) => "The accident, as you repaired it."
    :title | :briefing | :score | :tally => ""
  }
}

table keys(phase: Phase) -> Str {
  :title                               => "Enter start  q quit"
  :briefing                            => "Enter begin  q quit"
  :opening_film(_) or :closing_film(_) => "Enter skip  q quit"
  :ready or :rewinding                 => "←→ dart  ↑ leap  Space pat  p pause  q quit"
  :paused                              => "p go on  r retry  q quit"
  :score                               => "Enter go on  r retry  q quit"
  :tally                               => "Enter new game  q quit"
}

expect largest_scale(80, 24) == 1 and largest_scale(160, 44) == 1 and largest_scale(160, 45) == 2
