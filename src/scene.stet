// Draws what's happening in the room.
import math { tau }
import vectors { vec2 }
import extra/tui { Style }
import ./art { Stance }
import ./breaks { Piece, parent, whole_vase }
import ./cat { Cat, Side }
import ./course
import ./film
import ./level { levels }
import ./palette { bad, badge, good, text_style }
import ./picture { Picture }
import ./repair { Repair }
import ./room
import ./round { Outcome, Round }
import ./shape { Pixel, nearest, neighbors }
import ./vase { Cell, Rgb }

const spark_color: Rgb = 0xfff2a8
const course_color: Rgb = 0x46557f
const lost_color: Rgb = 0x484452
const hole_edge: Rgb = 0x5e4c52

// The accident at one time of the film, with whatever holes the vase has so far.
pub fn forward(round: Round, time: F64) -> Picture {
  var picture = art.furnished_room(:warm, time)
  accident = round.accident
  until_push = -course.fall_beats - time
  if until_push > 0.0 {
    intact = accident.shapes[whole_vase].placed(accident.courses[whole_vase].start())
    draw_outline(edit picture, intact, hole_edge)
  }

  pieces = film.pixels_at(accident, round.repair, time)
  draw_piece(edit picture, pieces, accident.cells)

  // The cat creeps up on the vase, pushes it, and looks away once it has landed.
  x = (8 - nearest(2.0 * until_push)).clamp(7, 12)
  facing: Side = if time < 1.5 { :right } else { :left }
  posture: Stance = if until_push.abs() < 0.25 { :swiping } else { :standing }
  art.draw_cat(edit picture, x, room.shelf_y, facing, posture, pieces)

  draw_burst(edit picture, accident.courses[whole_vase].end().at, 2.5 * time, spark_color)
  picture
}

// All of the vases on one long shelf.
pub fn collection(finished: [Repair]) -> Picture {
  var picture = art.bare_room(:warm)
  for x in 0..room.width { picture.plot(x, room.shelf_y, art.Light.warm.wood) }
  for index, mending in finished {
    (left, top) = (index * (vase.width + 1), room.shelf_y - vase.height)
    cells = levels[index].vase.cells()
    intact = List.filled_by(cells.size, cell => Pixel {
      cell,
      x: left + cells[cell].x,
      y: top + cells[cell].y,
    })

    draw_outline(edit picture, intact, hole_edge)
    draw_piece(edit picture, intact.filter(pixel => not mending.is_hole(pixel.cell)), cells)

    percent = mending.percent_saved()
    style = text_style(if percent == 100 { good } else { bad })
    picture.label(left + vase.width / 2, room.shelf_y + 1, " {percent}% ", style)
  }

  art.draw_cat(edit picture, 11, room.floor_y, :right, :standing)
  picture
}

pub fn backward(round: Round) -> Picture {
  var picture = art.furnished_room(:cold, round.time())
  var pieces = round.outcomes.flat_map(outcome => lost_pixels(round, outcome))
  for pixel in pieces { picture.plot(pixel.x, pixel.y, lost_color) }

  // Only the next break's pieces show where they should be, since more would clutter the floor.
  for piece in round.loose_pieces() {
    if round.drift(piece) != 0 and round.repair.next_break() == parent(piece) {
      on_course = round.pixels(piece, round.true_pose(piece))
      draw_outline(edit picture, on_course, course_color, over: pieces)
    }
  }

  target = round.target()
  for piece in round.loose_pieces() {
    pixels = round.pixels(piece, round.pose(piece))
    draw_piece(edit picture, pixels, round.accident.cells)
    if piece != whole_vase {
      tag(edit picture, round, piece, pixels, is_target: target == piece)
    }

    pieces.append(pixels)
  }

  cat = round.cat
  art.draw_cat(edit picture, nearest(cat.x), cat.feet_y(), cat.facing, stance(cat), pieces)
  for outcome in round.outcomes {
    color: Rgb = if outcome.lost is none { spark_color } else { bad }
    center = round.middle(outcome.lost else outcome.broken, outcome.pose)
    draw_burst(edit picture, center, F64(outcome.age) / 12.0, color)
  }

  picture
}

// A lost piece drops out of time. It loses its glaze and falls to the floor.
fn lost_pixels(round: Round, outcome: Outcome) -> List<Pixel> {
  piece = outcome.lost else return []
  pixels = round.pixels(piece, outcome.pose)
  bottom = pixels.map(pixel => pixel.y).max() else panic("a piece has at least one shard")
  drop = min(outcome.age * outcome.age / 8, room.floor_y + 1 - bottom)
  pixels.map(pixel => Pixel { ..pixel, y: pixel.y + drop })
}

// A ring of sparks, which spreads as `progress` goes from 0 to 1.
fn draw_burst(edit picture: Picture, center: room.Point, progress: F64, color: Rgb) {
  if not 0.0 <= progress < 1.0 { return }
  for spark in 0..12 {
    angle = tau * F64(spark) / 12.0
    at = center + vec2(angle.cos(), angle.sin()) * (6.0 + progress * F64(6 + spark % 2 * 4))
    picture.plot(nearest(at.x), nearest(at.y), color)
  }
}

fn stance(cat: Cat) -> Stance {
  if cat.is_swiping() { return :swiping }
  if cat.feet_y() < room.floor_y { return :running }
  if cat.is_darting() and nearest(cat.x) / 4 % 2 == 0 { :running } else { :standing }
}

fn draw_piece(edit picture: Picture, pixels: [Pixel], cells: [Cell]) {
  for pixel in pixels { picture.plot(pixel.x, pixel.y, cells[pixel.cell].color) }
}

// An outline is faint, except on the pieces that it's drawn `over`, which have to stay solid.
fn draw_outline(edit picture: Picture, pixels: [Pixel], color: Rgb, over: [Pixel] = []) {
  inside = Set.of(pixels.map(pixel => (pixel.x, pixel.y)))
  for (x, y) in inside {
    if neighbors(x, y).all(neighbor => inside.has(neighbor)) { continue }
    if over.any(pixel => pixel.x == x and pixel.y == y) {
      picture.plot(x, y, color)
    } else {
      picture.plot_faintly(x, y, color)
    }
  }
}

// Labels a piece with its break's letter, and an arrow for each pat that it needs.
fn tag(edit picture: Picture, round: Round, piece: Piece, pixels: [Pixel], is_target: Bool) {
  (letter, color) = badge(parent(piece), round.level.break_count)
  drift = round.drift(piece)
  style = if drift == 0 { text_style(good) } else { Style { ..text_style(color), reverse: true } }

  top = pixels.map(pixel => pixel.y).min() else panic("a piece has at least one shard")
  middle = round.middle(piece, round.pose(piece))
  (open, close) = marks(is_target, round.would_help(piece))
  picture.label(nearest(middle.x), top - 2, "{open}{tag_text(letter, drift)}{close}", style)
}

// What goes around a tag, to say that a pat would hit its piece now.
table marks(is_target: Bool, would_help: Bool) -> (Str, Str) {
  true  | true  => ("[", "]")
  true  | false => ("!", "!")
  false | _     => ("", "")
}

fn tag_text(letter: Char, drift: Int) -> Text {
  if drift == 0 { return "{letter}✓" }
  if drift < 0 { "{letter}{">".repeat(-drift)}" } else { "{"<".repeat(drift)}{letter}" }
}

expect tag_text('A', -2) == "A>>" and tag_text('B', 1) == "<B" and tag_text('C', 0) == "C✓"
