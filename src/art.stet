// Draws the room and the cat.
import math { tau }
import ./cat { Side }
import ./picture { Picture }
import ./room
import ./shape { Pixel, nearest, neighbors }
import ./vase { Rgb }

// The room is warm while time runs forward, and cold while it runs backward.
pub table Light | wall: Rgb | stripe: Rgb | trim: Rgb | floor: Rgb | seam: Rgb | wood: Rgb {
  warm          | 0x33242a  | 0x38282e    | 0x54403c  | 0x4a3020   | 0x3d2719  | 0xa9743f
  cold          | 0x181d30  | 0x1b2136    | 0x2b3350  | 0x2c2a3c   | 0x242233  | 0x5c5568
}

pub fn bare_room(light: Light) -> Picture {
  var picture = Picture.new(light.wall)
  for x in 0..room.width by 8 { picture.wash(x, 0, 4, room.height, light.stripe) }
  draw_floor(edit picture, light)
  picture
}

// The wall clock's hand shows `time`, in beats.
pub fn furnished_room(light: Light, time: F64) -> Picture {
  var picture = bare_room(light)
  draw_window(edit picture, light)
  draw_clock(edit picture, light, time)

  for x in room.shelf_left..room.shelf_right { picture.plot(x, room.shelf_y, light.wood) }
  for x in [room.shelf_left + 3, room.shelf_right - 5] {
    for (right, down) in [(0, 1), (1, 1), (0, 2)] {
      picture.plot(x + right, room.shelf_y + down, light.trim)
    }
  }

  picture
}

fn draw_floor(edit picture: Picture, light: Light) {
  top = room.floor_y - 3
  picture.wash(0, top - 2, room.width, 2, light.trim)
  picture.wash(0, top, room.width, room.height - top, light.floor)
  for y in top..room.height by 2 {
    for x in y * 3 % 17..room.width by 17 { picture.wash(x, y, 1, 2, light.seam) }
  }
}

fn draw_window(edit picture: Picture, light: Light) {
  picture.wash(57, 2, 19, 14, light.trim)
  for left in [59, 67] { picture.wash(left, 4, 7, 10, 0x0d1226) }
  for (x, y) in [(70, 5), (71, 5), (69, 6), (70, 6), (69, 7), (70, 7), (70, 8), (71, 8)] {
    picture.plot(x, y, 0x9a9678)
  }

  for (x, y) in [(60, 6), (64, 9), (61, 12), (72, 11)] { picture.plot(x, y, 0x3d4668) }
}

fn draw_clock(edit picture: Picture, light: Light, time: F64) {
  (center_x, center_y) = (45, 6)
  for y in -4..=4 {
    for x in -4..=4 {
      if x * x + y * y <= 20 { picture.plot(center_x + x, center_y + y, light.trim) }
    }
  }

  for length in [0.0, 1.0, 2.0, 3.0] {
    x = center_x + nearest(length * (time * tau).sin())
    picture.plot(x, center_y - nearest(length * (time * tau).cos()), light.wood)
  }
}

// The cat faces right in these. # is fur, = is a stripe, o is white, e is an eye and n is pink.
pub table Stance | drawing: Str {
  standing       | standing_drawing
  running        | running_drawing
  swiping        | swiping_drawing
}

// The column of a drawing that's at the cat's own position.
const cat_middle = 6

// The head is in these columns of each drawing's first rows.
const head_back = 8
const head_front = 12
const head_rows = 4

// Call this after `pieces` are drawn. They stay in front of the cat's body, and go behind its head.
// Its eyes and its body's edge against them are faint, so that it stands out with no color.
pub fn draw_cat(
  edit picture: Picture,
  x: Int,
  feet_y: Int,
  facing: Side,
  stance: Stance,
  pieces: [Pixel] = [],
) {
  figure = cat_pixels(x, feet_y, facing, stance)
  var in_front = Set.of(pieces.map(pixel => (pixel.x, pixel.y)))
  for pixel in figure {
    if pixel.is_head { _ = in_front.swap_remove((pixel.x, pixel.y)) }
  }

  for pixel in figure {
    if in_front.has((pixel.x, pixel.y)) { continue }
    touches_piece = neighbors(pixel.x, pixel.y).any(neighbor => in_front.has(neighbor))
    if pixel.is_eye or (touches_piece and not pixel.is_head) {
      picture.plot_faintly(pixel.x, pixel.y, pixel.color)
    } else {
      picture.plot(pixel.x, pixel.y, pixel.color)
    }

    if pixel.is_eye { picture.keep_in_sight(pixel.x, pixel.y) }
  }
}

type CatPixel { x: Int, y: Int, color: Rgb, is_head: Bool, is_eye: Bool }

fn cat_pixels(x: Int, feet_y: Int, facing: Side, stance: Stance) -> List<CatPixel> {
  // The cat has to run right up to a wall to get behind a piece, but its head stays in the room.
  front_x = (x + (head_front - cat_middle) * facing.sign).clamp(0, room.width - 1)
  lines = stance.drawing.lines()
  var pixels = List<CatPixel>()
  for row, line in lines {
    for column, mark in line.bytes {
      color: Rgb = match mark {
        '#' => 0xf5a142
        '=' => 0xc26f24
        'o' => 0xfff1dc
        'e' => 0x1c3b1e
        'n' => 0xf27d93
        else => continue
      }

      pixels.push(CatPixel {
        x: front_x + (column - head_front) * facing.sign,
        y: feet_y - lines.size + row,
        color,
        is_head: row < head_rows and head_back <= column <= head_front,
        is_eye: mark == 'e',
      })
    }
  }

  pixels
}

const standing_drawing = """
  .o......#...#
  =.......##=##
  #.......#e#e#
  =.......#ono#
  .##=#=#=#ooo.
  ..#=#=###oo..
  ..#########..
  ..#.=...=.#..
  ..o.o...o.o..
  """

const running_drawing = """
  ........#...#
  o.......##=##
  =.......#e#e#
  .##=#=#=#ono#
  ..#=#=###ooo.
  ..#########..
  .#=......=#..
  oo.........oo
  """

const swiping_drawing = """
  o.......#...#....
  =.......##=##....
  #.......#e#e#..oo
  =.......#ono#.#on
  .##=#=#=#oo####..
  ..#=#=#######....
  ..########.......
  ..#.=...=........
  ..o.o...o........
  """

test "the cat is mirrored when it faces left" {
  var right = Picture.new(0), left = Picture.new(0)
  stance = each(Stance.all)
  draw_cat(edit right, 20, 10, :right, stance)
  draw_cat(edit left, 59, 10, :left, stance)
  mirrored = left.to_frame(1).text()
  for row, line in right.to_frame(1).text().lines() {
    expect line.pad_end(80).char_list().reversed() == mirrored.lines()[row].pad_end(80).char_list()
  }

  expect mirrored.contains("█")
}
