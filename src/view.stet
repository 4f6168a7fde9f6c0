// What the screen shows, and what each key does.
import extra/term_ui as ui
import extra/tui { Frame, Key }
import ./hud
import ./room
import ./round { Move, Round }
import ./scene

const tick = 33ms

const move_keys: List<(Key, Move)> = [
  (:left, :dart(:left)),
  (:char('a'), :dart(:left)),
  (:right, :dart(:right)),
  (:char('d'), :dart(:right)),
  (:up, :leap),
  (:char('w'), :leap),
  (:char(' '), :pat),
]

// There are two rows of text above the room, and one below it.
const text_rows = 3
const room_rows = room.height / 2

pub fn show(edit playing: Round) {
  if ui.is_pressed(:char('q')) { ui.quit() }
  ui.with_size((columns, rows) => {
    scale = min(columns / room.width, (rows - text_rows) / room_rows)
    if scale < 1 {
      // Time stands still while the room can't be seen.
      return ui.text(
        "Make the window at least {room.width} by {room_rows + text_rows}, or press q to quit."
      )
    }

    for (key, move) in move_keys {
      if ui.is_pressed(key) { playing.play(move) }
    }

    if ui.every("tick", tick) { playing.tick() }
    ui.canvas((edit frame) => put_centered(edit frame, compose(playing, scale)))
  })
}

fn compose(playing: Round, scale: Size) -> Frame {
  var frame = Frame.new((room.width * scale, room_rows * scale + text_rows))
  hud.put_line(edit frame, 0, playing.level.vase.title, hud.speed(playing))
  hud.put_timeline(edit frame, 1, playing, playing.time())
  frame.put_frame(0, 2, scene.backward(playing).to_frame(scale))
  hud.put_line(
    edit frame,
    frame.rows - 1,
    hud.advice(playing),
    "←→ dart  ↑ leap  Space pat  q quit",
  )
  frame
}

fn put_centered(edit frame: Frame, inner: Frame) {
  column = max(0, frame.columns - inner.columns) / 2
  frame.put_frame(column, max(0, frame.rows - inner.rows) / 2, inner)
}
