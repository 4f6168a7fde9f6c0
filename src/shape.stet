// The pixels that a piece covers as it tumbles.
import math { pi }
import vectors { vec2 }
import ./room { Point }

// Where a piece's pivot is, and how far the piece has turned clockwise, in radians.
pub data Pose { at: Point, angle: F64 = 0.0 }

// Returns where a point of the piece is. `arm` leads there from the pivot, in the vase's drawing.
pub fn Pose.point_at(self, arm: Point) -> Point {
  @at + arm.rotate(vec2(@angle.cos(), @angle.sin()))
}

// One cell of the vase, and where it is.
pub data Pixel { cell: Size, x: Int, y: Int }

// `pivot` is the piece's middle in the vase's drawing, and `pixels` are measured from there.
// In any pose, every pixel is drawn within `radius` of the pivot.
pub type Shape { pub readonly pivot: Point, pub readonly radius: F64, pixels: List<Pixel> }

// Rounding a pose and its three shears to the grid moves a pixel by less than this.
const rounding_margin = 2.5

// Takes the piece's cells at their places in the vase's drawing.
pub fn Shape.new(drawn: [Pixel]) -> Shape {
  require not drawn.is_empty()

  middle = average(drawn)
  (x, y) = (nearest(middle.x), nearest(middle.y))
  pixels = drawn.map(pixel => Pixel { ..pixel, x: pixel.x - x, y: pixel.y - y })
  farthest = pixels.map(pixel => pixel.x * pixel.x + pixel.y * pixel.y).max()
    else panic("a shape isn't empty")
  Shape { pivot: vec2(F64(x), F64(y)), radius: F64(farthest).sqrt() + rounding_margin, pixels }
}

pub fn average(pixels: [Pixel]) -> Point {
  require not pixels.is_empty()

  vec2(F64(pixels.sum(pixel => pixel.x)), F64(pixels.sum(pixel => pixel.y))) / F64(pixels.size)
}

pub fn Shape.placed(self, pose: Pose) -> List<Pixel> {
  @pixels.map(pixel => {
    (x, y) = turn(pixel.x, pixel.y, pose.angle)
    Pixel { ..pixel, x: x + nearest(pose.at.x), y: y + nearest(pose.at.y) }
  })
}

// Returns the pose in which the piece stands on a surface.
pub fn Shape.standing(self, x: F64, surface_y: Int, angle: F64) -> Pose {
  depth =
    @pixels.map(pixel => turn(pixel.x, pixel.y, angle).1).max() else panic("a shape isn't empty")
  Pose { at: vec2(x, F64(surface_y - 1 - depth)), angle }
}

// Returns whether two patches overlap, or have pixels that share a side.
pub fn are_in_contact(one: [Pixel], other: [Pixel]) -> Bool {
  claim result == any a in one {
    any b in other { are_together(a, b) }
  }

  one.any(a => other.any(b => (a.x - b.x).abs() + (a.y - b.y).abs() <= 1))
}

spec fn are_together(a: Pixel, b: Pixel) -> Bool {
  (a.x == b.x and -1 <= a.y - b.y <= 1) or (a.y == b.y and -1 <= a.x - b.x <= 1)
}

// The four pixels that share a side with one.
pub fn neighbors(x: Int, y: Int) -> [(Int, Int); 4] {
  [(x - 1, y), (x + 1, y), (x, y - 1), (x, y + 1)]
}

pub fn nearest(value: F64) -> Int { value.round().to_int() else panic("positions are finite") }

// Turns by whole quarters, and then by three shears. A shear only slides rows or columns, so two
// cells never land on one pixel, as they would if a plain rotation were rounded.
fn turn(from_x: Int, from_y: Int, angle: F64) -> (Int, Int) {
  quarters = nearest(angle / (pi / 2.0))
  var x = from_x, y = from_y
  for _ in 0..quarters.floor_mod(4) { (x, y) = (-y, x) }

  rest = angle - F64(quarters) * pi / 2.0
  x -= nearest(F64(y) * (rest / 2.0).tan())
  y += nearest(F64(x) * rest.sin())
  x -= nearest(F64(y) * (rest / 2.0).tan())
  (x, y)
}

expect turn(5, 2, 0.0) == (5, 2) and turn(5, 2, pi / 2.0) == (-2, 5)
expect turn(10, 0, pi / 6.0) == (9, 5) and turn(10, 0, -pi / 6.0) == (9, -5)

test "turning never puts two cells on one pixel" (degrees: i16) {
  var seen = Set<(Int, Int)>()
  for x in -8..=8 {
    for y in -8..=8 { seen.add(turn(x, y, F64(degrees).to_radians())) }
  }

  expect seen.size == 17 * 17
}

test "no pixel is drawn outside the radius" (degrees: i16, x_part: u8, y_part: u8) {
  pose = Pose { at: vec2(F64(x_part), F64(y_part)) / 256.0, angle: F64(degrees).to_radians() }
  for x in -15..=15 {
    for y in 0..=15 {
      ends = Shape.new([Pixel { cell: 0, x, y }, Pixel { cell: 1, x: -x, y: -y }])
      for pixel in ends.placed(pose) {
        expect (vec2(F64(pixel.x), F64(pixel.y)) - pose.at).length() <= ends.radius
      }
    }
  }
}
