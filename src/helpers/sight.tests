// Reads a screen of 80 by 24 back from its characters and colors, as a player sees it.
import vectors { vec2 }
import extra/tui { Color, Frame, Style }
import ../cat { Side }
import ../picture { Picture }
import ../room { Point }
import ../shape { Pixel }
import ../vase { Rgb, Vase }

// The room starts below the heading and the timeline.
const first_row = 2
const row_count = 21

pub data Spot { x: Int, y: Int }

pub fn Spot.neighbors(self) -> List<Spot> {
  [(-1, 0), (1, 0), (0, -1), (0, 1)].map(((right, down)) => Spot { x: @x + right, y: @y + down })
}

// `figures` has the color of each pixel that's drawn with a block, and `rows` has the room's text.
pub type Sight { pub readonly figures: Map<Spot, Rgb>, pub readonly rows: List<List<Char>> }

pub fn Sight.new(screen: Frame) -> Sight {
  var figures = Map<Spot, Rgb>(), rows = List<List<Char>>()
  for row, runs in screen.runs()[first_row..first_row + row_count] {
    var glyphs = List<Char>()
    for run in runs {
      for glyph in run.text.chars {
        (upper, lower) = halves_of(glyph, run.style)
        if upper is some(color) { figures[Spot { x: glyphs.size, y: 2 * row }] = color }
        if lower is some(color) { figures[Spot { x: glyphs.size, y: 2 * row + 1 }] = color }
        glyphs.push(glyph)
      }
    }

    rows.push(glyphs)
  }

  Sight { figures, rows }
}

// Reads the room alone, with no card over it.
pub fn Sight.of(room_picture: Picture) -> Sight {
  var screen = Frame.new((80, 24))
  screen.put_frame(0, first_row, room_picture.to_frame(1))
  Sight.new(screen)
}

// Under a ▀, a figure can't be told from the backdrop, so that pixel is kept in either case.
fn halves_of(glyph: Char, style: Style) -> (Rgb?, Rgb?) {
  match glyph {
    '█' => (rgb(style.color), rgb(style.color))
    '▀' => (rgb(style.color), rgb(style.background))
    '▄' => (none, rgb(style.color))
    else => (none, none)
  }
}

fn rgb(color: Color) -> Rgb? {
  :rgb(red, green, blue) = color else return none
  u32(red) << 16 | u32(green) << 8 | u32(blue)
}

// Returns the pixels that have one of a vase's colors.
pub fn Sight.glazed(self, design: Vase) -> Map<Spot, Rgb> {
  var glazed = @figures
  glazed.retain((_, color) => [design.glaze, design.pattern, design.trim].has(color))
  glazed
}

// Returns the pixels that the characters cover, which is all that shows if there's no color.
pub fn Sight.blocks(self) -> List<Spot> {
  @figures.keys().filter(spot => spot.y % 2 == 0 or @rows[spot.y / 2][spot.x] != '▀')
}

// A piece's label, and its middle. `pats` counts its arrows, and is negative if they point left.
// `text` is all of it, with any marks.
pub data Tag { letter: Char, pats: Int, at: Spot, text: Text }

pub fn Tag.is_marked(self) -> Bool { @text[0] is '[' | '!' }

pub fn Tag.width(self) -> Int { @text.char_count() }
pub fn Tag.left(self) -> Int { @at.x - @width() / 2 }
pub fn Tag.right(self) -> Int { @left() + @width() - 1 }

pub fn Tag.is_apart_from(self, other: Tag) -> Bool {
  @at.y != other.at.y or @right() + 1 < other.left() or other.right() + 1 < @left()
}

// It's whole on the screen, apart from the other tags, and off the cat's eyes.
pub fn Tag.has_room(self, others: [Tag], eyes: [Spot]) -> Bool {
  covers_eye = eyes.any(eye => eye.y / 2 == @at.y / 2 and @left() <= eye.x <= @right())
  0 <= @left()
    and @right() < room.width
    and not covers_eye
    and others.all(other => @is_apart_from(other))
}

pub fn Sight.tags(self) -> List<Tag> {
  var tags = List<Tag>()
  for row, glyphs in @rows {
    for column, letter in glyphs {
      if letter is not 'A'..='G' { continue }
      var start = column, end = column + 1
      while glyphs.get(start - 1) == '<' { start -= 1 }
      while glyphs.get(end) is some('>' | '✓') { end += 1 }
      if end - start == 1 { continue }  // It's one of a card's letters.

      pats = glyphs[start..end].count(glyph => glyph == '>') - (column - start)
      if (glyphs.get(start - 1), glyphs.get(end)) is (some('['), some(']'))
          | (some('!'), some('!')) {
        (start, end) = (start - 1, end + 1)
      }

      text = glyphs[start..end].map(glyph => "{glyph}").join("")
      tags.push(Tag { letter, pats, at: Spot { x: (start + end) / 2, y: 2 * row }, text })
    }
  }

  tags
}

// Returns the pixels of the cat's coat, with its nose and pad.
pub fn Sight.fur(self) -> List<Spot> { @spots_of([0xf5a142, 0xc26f24, 0xfff1dc, 0xf27d93]) }

const eye_green: Rgb = 0x1c3b1e

pub fn Sight.eyes(self) -> List<Spot> { @spots_of([eye_green]) }

// Counts the half cells that show an eye, on a screen of any size.
pub fn eye_area(screen: Frame) -> Int {
  var area = 0
  for runs in screen.runs() {
    for run in runs {
      for glyph in run.text.chars {
        (upper, lower) = halves_of(glyph, run.style)
        area += [upper, lower].count(color => color == eye_green)
      }
    }
  }

  area
}

pub fn Sight.spots_of(self, colors: [Rgb]) -> List<Spot> {
  @figures.filter_map((spot, color) => if colors.has(color) { spot } else { none })
}

// Returns the cat's middle. This goes by its eyes, since nothing hides those.
pub fn Sight.cat_x(self, facing: Side) -> Int {
  [one, other] = @eyes() else panic("the cat can't be seen")
  (one.x + other.x) / 2 - 4 * facing.sign
}

// Returns where a player would say that a patch of pixels is.
pub fn middle_of(pixels: [Pixel]) -> Point {
  vec2(F64(pixels.sum(pixel => pixel.x)), F64(pixels.sum(pixel => pixel.y))) / F64(pixels.size)
}
