// What the screen shows, and what each key does.
import extra/term_ui as ui
import extra/tui { Frame, Key }
import ./game { Game }
import ./round { Move }
import ./screens

pub const tick = 33ms

const move_keys: List<(Key, Move)> = [
  (:left, :dart(:left)),
  (:char('a'), :dart(:left)),
  (:right, :dart(:right)),
  (:char('d'), :dart(:right)),
  (:up, :leap),
  (:char('w'), :leap),
  (:char(' '), :pat),
]

pub fn show(edit game: Game, has_color: Bool = true) {
  if is_pressed(:char('q')) { ui.quit() }
  ui.with_size((columns, rows) => {
    // Time stands still while the room can't be seen.
    scale = screens.largest_scale(columns, rows)
      else return ui.text("Make the window at least 80 by 24, or press q to quit.")

    for (key, move) in move_keys {
      if is_pressed(key) { game.play(move) }
    }

    if is_pressed(:enter) {
      game.go_on()
      hand_over_if_due(game)
    }

    if is_pressed(:char('n')) { game.choose_nine_lives() }
    if is_pressed(:char('p')) { game.toggle_pause() }
    if is_pressed(:char('r')) { game.retry() }
    if game.is_moving() and ui.every("tick", tick) {
      game.tick()
      hand_over_if_due(game)
    }

    ui.canvas((edit frame) => put_centered(edit frame, screens.draw(game, scale, has_color)))
  })
}

// main does the saving, since a panic here would undo the note that it had been done.
fn hand_over_if_due(game: Game) {
  if game.is_record_due() { ui.hand_over() }
}

// A capital counts as its small letter, since Caps Lock may be on.
fn is_pressed(key: Key) -> Bool {
  ui.is_pressed(key) or (key is :char(letter) and ui.is_pressed(:char(letter.upper_ascii())))
}

fn put_centered(edit frame: Frame, inner: Frame) {
  column = max(0, frame.columns - inner.columns) / 2
  frame.put_frame(column, max(0, frame.rows - inner.rows) / 2, inner)
}
