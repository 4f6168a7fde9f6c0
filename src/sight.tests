// Reads a screen of 80 by 24 back from its characters and colors, as a player sees it.
import extra/tui { Color, Frame, Style }
import ./vase { Rgb, Vase }

// The room starts below the heading and the timeline.
const first_row = 2
const row_count = 21

pub data Spot { x: Int, y: Int }

// `figures` has the color of each pixel that's drawn with a block, and `rows` has the room's text.
pub type Sight { pub readonly figures: Map<Spot, Rgb>, pub readonly rows: List<List<Char>> }

pub fn Sight.new(screen: Frame) -> Sight {
  var figures = Map<Spot, Rgb>(), rows = List<List<Char>>()
  for row, runs in screen.runs()[first_row..first_row + row_count] {
    var glyphs = List<Char>()
    for run in runs {
      for glyph in run.text.chars {
        (upper, lower) = halves_of(glyph, run.style)
        if upper is some(color) { figures[Spot { x: glyphs.size, y: 2 * row }] = color }
        if lower is some(color) { figures[Spot { x: glyphs.size, y: 2 * row + 1 }] = color }
        glyphs.push(glyph)
      }
    }

    rows.push(glyphs)
  }

  Sight { figures, rows }
}

// Under a ▀, a figure can't be told from the backdrop, so that pixel is kept in either case.
fn halves_of(glyph: Char, style: Style) -> (Rgb?, Rgb?) {
  match glyph {
    '█' => (rgb(style.color), rgb(style.color))
    '▀' => (rgb(style.color), rgb(style.background))
    '▄' => (none, rgb(style.color))
    else => (none, none)
  }
}

fn rgb(color: Color) -> Rgb? {
  :rgb(red, green, blue) = color else return none
  u32(red) << 16 | u32(green) << 8 | u32(blue)
}

// Returns the pixels that have one of a vase's colors.
pub fn Sight.glazed(self, design: Vase) -> Map<Spot, Rgb> {
  var glazed = @figures
  glazed.retain((_, color) => [design.glaze, design.pattern, design.trim].has(color))
  glazed
}
