// A picture of the room, which is shown with two pixels to each of the terminal's cells.
import extra/tui { Frame, Style }
import ./room
import ./vase { Rgb }

// Figures are drawn with block characters and the backdrop isn't, so that they can be told apart on
// a terminal with no colors. A faint figure is left out there, since it would look solid.
type Dot { color: Rgb, is_figure: Bool, is_faint: Bool = false }

type Label { x: Int, y: Int, text: Text, style: Style }

pub type Picture { dots: List<Dot>, labels: List<Label> = [], kept_in_sight: List<(Int, Int)> = [] }

pub fn Picture.new(backdrop: Rgb) -> Picture {
  Picture { dots: List.filled(room.width * room.height, Dot { color: backdrop, is_figure: false }) }
}

// Whatever falls outside the picture is left out.
fn Picture.set(edit self, x: Int, y: Int, dot: Dot) {
  if @kept_in_sight.has((x, y)) { return }
  if 0 <= x < room.width and 0 <= y < room.height { @dots[y * room.width + x] = dot }
}

pub fn Picture.plot(edit self, x: Int, y: Int, color: Rgb) {
  @set(x, y, Dot { color, is_figure: true })
}

pub fn Picture.plot_faintly(edit self, x: Int, y: Int, color: Rgb) {
  @set(x, y, Dot { color, is_figure: true, is_faint: true })
}

// No label covers this pixel, and nor does anything that's drawn later.
pub fn Picture.keep_in_sight(edit self, x: Int, y: Int) { @kept_in_sight.push((x, y)) }

// Colors a rectangle of the backdrop. That has one color to a cell, so use even rows.
pub fn Picture.wash(edit self, left: Int, top: Int, width: Int, height: Int, color: Rgb) {
  for y in top..top + height {
    for x in left..left + width { @set(x, y, Dot { color, is_figure: false }) }
  }
}

// Adds a block of text that's centered on a pixel. It moves as little as it can to keep a column
// away from earlier ones, and off the pixels that are kept in sight.
pub fn Picture.label(edit self, x: Int, y: Int, text: Str, style: Style) {
  @labels.push(Label { x, y, text, style })
}

// Gives all figures one color, so that none of them needs a cell's background to be seen.
pub fn Picture.remove_color(edit self) {
  for edit dot in @dots {
    is_figure = dot.is_figure and not dot.is_faint
    dot = Dot { color: if is_figure { 0xffffff } else { 0 }, is_figure }
  }
}

pub fn Picture.to_frame(self, scale: Size) -> Frame {
  require scale >= 1

  var frame = Frame.new((room.width * scale, room.height * scale / 2))
  for row in 0..frame.rows {
    for x in 0..room.width {
      top = @dots[2 * row / scale * room.width + x]
      bottom = @dots[(2 * row + 1) / scale * room.width + x]
      (glyph, style) = cell_for(top, bottom)
      frame.put(x * scale, row, glyph.repeat(scale), style)
    }
  }

  var taken = @kept_in_sight.map(((x, y)) => Area.of_pixel(x, y, scale))
  for label in @labels {
    area = label.area_in(frame, scale).nearest_free(taken, frame)
    for line_number, line in label.text.lines() {
      frame.put(area.column, area.row + line_number, line.pad_end(area.width), label.style)
    }

    taken.push(Area { ..area, column: area.column - 1, width: area.width + 2 })
  }

  frame
}

type Area { column: Int, row: Int, width: Size, height: Size }

fn Area.of_pixel(x: Int, y: Int, scale: Size) -> Area {
  Area { column: x * scale, row: y * scale / 2, width: scale, height: scale.ceil_div(2) }
}

fn Area.overlaps(self, other: Area) -> Bool {
  -other.width < other.column - @column < @width and -other.height < other.row - @row < @height
}

fn Area.nearest_free(self, taken: [Area], frame: Frame) -> Area {
  if @is_free(taken) { return self }

  var best: Area? = none
  for row in 0..=frame.rows - @height {
    for column in 0..=frame.columns - @width {
      moved = Area { ..self, column, row }
      if best is some(found) and @cost_to(found) <= @cost_to(moved) { continue }
      if moved.is_free(taken) { best = moved }
    }
  }

  best else panic("the room has more rows than its labels need")
}

fn Area.is_free(self, taken: [Area]) -> Bool { not taken.any(other => @overlaps(other)) }

// Going down comes last, since a tag would cover its own piece. A row is as tall as two columns.
fn Area.cost_to(self, moved: Area) -> (Bool, Int) {
  (right, down) = (moved.column - @column, 2 * (moved.row - @row))
  (down > 0, right * right + down * down)
}

// A label near an edge is moved in, so that all of it can be read.
fn Label.area_in(self, frame: Frame, scale: Size) -> Area {
  lines = @text.lines()
  width = lines.map(line => line.char_count()).max() else 0
  Area {
    column: max(0, min(@x * scale - width / 2, frame.columns - width)),
    row: max(0, min(@y * scale / 2 - lines.size / 2, frame.rows - lines.size)),
    width,
    height: lines.size,
  }
}

fn cell_for(top: Dot, bottom: Dot) -> (Str, Style) {
  if top.is_figure {
    is_full = bottom.is_figure and bottom.color == top.color
    (if is_full { "█" } else { "▀" }, ink(top.color, on: bottom.color))
  } else {
    (if bottom.is_figure { "▄" } else { " " }, ink(bottom.color, on: top.color))
  }
}

pub fn ink(color: Rgb, on: Rgb) -> Style {
  Style { color: terminal_color(color), background: terminal_color(on) }
}

fn terminal_color(color: Rgb) -> tui.Color {
  [_, red, green, blue] = color.be_bytes()
  :rgb(red, green, blue)
}

test "figures show as blocks at any scale, and the backdrop doesn't" {
  var picture = Picture.new(0x102030)
  picture.wash(3, 0, 5, 2, 0x405060)
  for (x, y) in [(0, 0), (1, 1), (2, 0), (2, 1), (-1, 1), (80, 0)] { picture.plot(x, y, 0xffffff) }
  expect picture.to_frame(1).text().trim() == "▀▄█"
  expect picture.to_frame(2).text().trim() == "██  ██\n  ████"
  expect picture.to_frame(3).text().trim() == "███   ███\n▀▀▀▄▄▄███\n   ██████"
}

test "a label stays on its pixel at any scale" {
  (scale, row, column) = each((1, 5, 29), (2, 10, 59), (3, 15, 89))
  var picture = Picture.new(0)
  picture.label(30, 10, "A>>", Style {})
  expect picture.to_frame(scale).text().lines()[row].find('A') == column
}

test "a label at an edge is shown whole" {
  var picture = Picture.new(0)
  picture.label(each(-3, 79), each(-9, 50), "hello", Style {})
  expect picture.to_frame(1).text().contains("hello")
}

test "labels on one spot are stacked" {
  var picture = Picture.new(0)
  for text in ["one", "two", "six"] { picture.label(0, 20, text, Style {}) }
  expect picture.to_frame(1).text().trim() == "six\ntwo\none"
}
