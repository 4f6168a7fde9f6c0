// The guilty cat. A terminal doesn't say when a key is released, so each key starts a short move
// that ends by itself.
import ./room

pub table Side | sign: Int {
  left         | -1
  right        | 1
}

const pixels_per_tick = 1.5
const wall_gap = 2.0
const dart_ticks = 4
const swipe_ticks = 4
const leap_ticks = 26
const leap_height = 18

// The middle of a swipe is this far ahead of the cat and above its feet, and the paw reaches this
// far around that.
const paw_ahead = 5
const paw_above = 5
const paw_reach = 6

// The last three fields count the ticks that are left of each move.
pub type Cat {
  pub readonly x: F64,
  pub readonly facing: Side = :right,
  dart_left: Size = 0,
  leap_left: Size = 0,
  swipe_left: Size = 0,
}

pub fn Cat.new(x: F64) -> Cat { Cat { x } }

// Turning around takes only a small step, so that it's easy to line up a pat.
pub fn Cat.dart(edit self, side: Side) {
  @dart_left = if side == @facing { dart_ticks } else { 1 }
  @facing = side
}

pub fn Cat.leap(edit self) {
  if @leap_left == 0 { @leap_left = leap_ticks }
}

pub fn Cat.swipe(edit self) { @swipe_left = swipe_ticks }

pub fn Cat.tick(edit self) {
  if @dart_left > 0 {
    @dart_left -= 1
    @x = (@x + F64(@facing.sign) * pixels_per_tick).clamp(wall_gap, F64(room.width) - wall_gap)
  }

  if @leap_left > 0 { @leap_left -= 1 }
  if @swipe_left > 0 { @swipe_left -= 1 }
}

pub fn Cat.is_darting(self) -> Bool { @dart_left > 0 }
pub fn Cat.is_swiping(self) -> Bool { @swipe_left > 0 }

// The cat's lowest pixel is just above this.
pub fn Cat.feet_y(self) -> Int {
  room.floor_y
    - 4 * leap_height * @leap_left * (leap_ticks - @leap_left) / (leap_ticks * leap_ticks)
}

pub fn Cat.paw_x(self) -> F64 { @x + F64(@facing.sign * paw_ahead) }

pub fn Cat.can_reach(self, x: Int, y: Int) -> Bool {
  // The paw goes from just below the cat's feet to just above its ears, however high it leaps.
  claim if result { @feet_y() - 11 <= y <= @feet_y() + 1 }

  (F64(x) - @paw_x()).abs() <= F64(paw_reach) and (y - (@feet_y() - paw_above)).abs() <= paw_reach
}
