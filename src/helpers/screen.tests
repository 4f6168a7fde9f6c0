// Runs the view with no terminal, so that a test can press keys and read what's shown.
import extra/term_ui as ui
import extra/tui { Frame }
import ../game { Game }
import ../level { LevelIndex }
import ../view
import ./player
import ./sight { Sight }

pub data Screen { session: ui.Session, game: Game, has_color: Bool = true }

pub fn Screen.of(take game: Game) -> Screen { Screen { session: ui.Session.new((80, 24)), game } }

// Starts with time running backward in the first round.
pub fn Screen.new(size: (Int, Int) = (80, 24)) -> Screen {
  var screen = Screen { session: ui.Session.new(size), game: Game.new(1) }
  player.start_rewind(edit screen.game)
  _ = screen.text()
  screen
}

// Starts before the first move of a round.
pub fn Screen.ready(index: LevelIndex, seed: u32) -> Screen {
  var screen = Screen.of(player.ready_game(index, seed))
  _ = screen.text()
  screen
}

pub fn Screen.frame(edit self) -> Frame {
  @session.render((edit provider) => with ui.View = edit provider {
    view.show(edit @game, @has_color)
  })
}

pub fn Screen.text(edit self) -> Text { @frame().text() }

pub fn Screen.line(edit self, row: Size) -> Text { @text().lines()[row].words().list().join(" ") }

// Returns the tags from left to right.
pub fn Screen.tags(edit self) -> Text {
  Sight.new(@frame()).tags().sorted_by(tag => tag.at.x).map(tag => tag.text).join(" ")
}

pub fn Screen.press(edit self, keys: Str) {
  _ = @session.take_hand_over()  // Until then, the view would get no keys.
  @session.send_keys(keys)
  _ = @text()
}

pub fn Screen.wait(edit self, ticks: Size) {
  for _ in 0..ticks {
    @session.advance(view.tick)
    _ = @text()
  }
}
