// The accident as it really happened: how the vase broke, and where each piece flew.
import random { Rng }
import ./breaks { Piece, halves, is_within, parent, piece_count, whole_vase }
import ./course { Course, Throw }
import ./fracture
import ./room
import ./shape { Pixel, Pose, Shape }
import ./vase { Cell, Vase }

// Every shard has come to rest this long after its break.
const settling_beats = 3.4

pub type Accident {
  pub readonly break_count: Size,
  // These have an item for each cell.
  pub readonly cells: List<Cell>,
  pub readonly shards: List<Piece>,
  // These have an item for each piece.
  pub readonly shapes: List<Shape>,
  pub readonly courses: List<Course>,
}

pub fn Accident.new(design: Vase, break_count: Size, edit rng: Rng) -> Accident {
  cells = design.cells()
  shards = fracture.shatter(cells, break_count, edit rng)
  shapes = List.filled_by(piece_count(break_count), piece => shape_of(piece, cells, shards))
  fall = Course.fall(shapes[whole_vase], spin: uniform(edit rng, 0.9, 1.7))
  var accident = Accident { break_count, cells, shards, shapes, courses: [fall] }
  for piece in 0..break_count { accident.scatter_halves(piece, edit rng) }
  accident
}

fn shape_of(piece: Piece, cells: [Cell], shards: [Piece]) -> Shape {
  var drawn = List<Pixel>()
  for cell, place in cells {
    if is_within(shards[cell], piece) { drawn.push(Pixel { cell, x: place.x, y: place.y }) }
  }

  Shape.new(drawn)
}

// The time by which nothing moves any more. Break n happens at n beats.
pub fn Accident.end_time(self) -> F64 { F64(@break_count - 1) + settling_beats }

fn Accident.scatter_halves(edit self, broken: Piece, edit rng: Rng) {
  (first, second) = halves(broken)
  for half in [first, second] {
    throw = @choose_throw(half, edit rng)
    @courses.push(Course.bounce(@shapes[half], @pose_at_break(half), F64(broken), throw))
  }
}

// A piece starts exactly where it was in the piece that it broke from.
fn Accident.pose_at_break(self, piece: Piece) -> Pose {
  impact = @courses[parent(piece)].end()
  arm = @shapes[piece].pivot - @shapes[parent(piece)].pivot
  Pose { ..impact, at: impact.point_at(arm) }
}

// Returns the direction that leads away from a piece's mate: -1 for left, or 1 for right.
pub fn Accident.outward(self, piece: Piece) -> Int {
  (first, second) = halves(parent(piece))
  is_first_left = @pose_at_break(first).at.x <= @pose_at_break(second).at.x
  if is_first_left == (piece == first) { -1 } else { 1 }
}

fn Accident.choose_throw(self, piece: Piece, edit rng: Rng) -> Throw {
  spin = @choose_spin(piece, edit rng)
  if piece >= @break_count {
    beats = settling_beats * uniform(edit rng, 0.8, 1.0)
    return Throw { beats, hops: 7, decay: 0.7, to_x: @choose_landing(piece, 10.0, edit rng), spin }
  }

  // This piece bounces until its own break, and has to leave room for that by the wall.
  beats = piece - parent(piece)
  hops = max(beats, 2 * beats - 2)
  Throw { beats: F64(beats), hops, decay: 0.8, to_x: @choose_landing(piece, 19.0, edit rng), spin }
}

// Takes whichever of a few spins leaves the piece lying flattest, so it doesn't stop on a point.
fn Accident.choose_spin(self, piece: Piece, edit rng: Rng) -> F64 {
  start = @pose_at_break(piece).angle
  spins = List.filled_by(8, _ => F64(@outward(piece)) * uniform(edit rng, 2.0, 5.5))
  spins.max_by(spin => @shapes[piece].standing(0.0, room.floor_y, start + spin).at.y)
    else panic("there are eight spins")
}

// Takes the least crowded of a few spots, so that shards seldom hide each other.
fn Accident.choose_landing(self, piece: Piece, wall_margin: F64, edit rng: Rng) -> F64 {
  spots = List.filled_by(6, _ => {
    x = @pose_at_break(piece).at.x + F64(@outward(piece)) * uniform(edit rng, 7.0, 20.0)
    x.clamp(wall_margin, F64(room.width) - wall_margin)
  })

  taken = @courses[min(@break_count, @courses.size)..].map(other => other.end().at.x)
  spots.min_by(spot => taken.sum(x => 1.0 / (1.0 + (spot - x).powi(2))))
    else panic("there are six spots")
}

fn uniform(edit rng: Rng, low: F64, high: F64) -> F64 { low + (high - low) * rng.float() }
