// A Session runs the view with no terminal.
import random
import ./level { levels }

type Screen { session: ui.Session, playing: Round }

fn Screen.new(size: (Int, Int) = (80, 24)) -> Screen {
  var rng = random.new(1)
  var screen = Screen { session: ui.Session.new(size), playing: Round.new(levels[0], edit rng) }
  _ = screen.text()
  screen
}

fn Screen.text(edit self) -> Text {
  @session.render((edit provider) => with ui.View = edit provider { show(edit @playing) }).text()
}

fn Screen.press(edit self, keys: Str) {
  @session.send_keys(keys)
  _ = @text()
}

fn Screen.wait(edit self, ticks: Size) {
  for _ in 0..ticks {
    @session.advance(tick)
    _ = @text()
  }
}

test "the arrows, or a and d, move the cat" {
  (keys, x) = each(("\x1b[C", 46.0), ("d", 46.0), ("\x1b[D", 38.5), ("a", 38.5))
  var screen = Screen.new()
  screen.press(keys)
  screen.wait(5)
  expect screen.playing.cat.x == x
}

test "Up or w leaps, and Space pats" {
  var screen = Screen.new()
  screen.press(each("\x1b[A ", "w "))
  screen.wait(1)
  expect screen.playing.cat.feet_y() < room.floor_y and screen.playing.cat.is_swiping()
}

test "time stands still while the window is too small" {
  var screen = Screen.new(each((79, 24), (80, 23)))
  start = screen.playing.time()
  screen.wait(3)
  expect screen.text().contains("at least 80 by 24") and screen.playing.time() == start
  screen.session.resize((80, 24))
  screen.wait(3)
  expect screen.text().contains("A>") and screen.playing.time() < start
}

test "a screen of any size can be drawn" (columns: u8, rows: u8) {
  _ = Screen.new((Int(columns), Int(rows)))
}
