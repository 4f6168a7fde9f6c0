// The vases, as grids of glazed cells.

// A color, as 0xRRGGBB.
pub type Rgb = u32

pub data Cell { x: Int, y: Int, color: Rgb }

// Every drawing is this large.
pub const width = 15
pub const height = 16

// In a drawing, # is the glaze, o is the pattern and = is the trim.
pub table Vase | title: Str             | glaze: Rgb | pattern: Rgb | trim: Rgb | drawing: Str {
  jug          | "The kitchen jug"      | 0x6fcf97   | 0xf4fff0     | 0x2f9168  | jug_drawing
  amphora      | "The souvenir amphora" | 0xd9603b   | 0xf7dcb0     | 0xa83a28  | amphora_drawing
  bottle       | "The wedding present"  | 0xb784e8   | 0xffd9f2     | 0xf5d061  | bottle_drawing
  urn          | "Grandfather's urn"    | 0x35b8c4   | 0xfff3c4     | 0xe8b33c  | urn_drawing
  ming         | "The priceless Ming"   | 0xf2f5ff   | 0x3566e0     | 0x7fa6f5  | ming_drawing
}

// Returns the cells row by row, from the top. Elsewhere, a cell goes by its position in this list.
pub fn Vase.cells(self) -> List<Cell> {
  var cells = List<Cell>()
  for y, line in @drawing.lines() {
    for x, mark in line.bytes {
      color = match mark {
        '#' => @glaze
        'o' => @pattern
        '=' => @trim
        else => continue
      }

      cells.push(Cell { x, y, color })
    }
  }

  cells
}

const jug_drawing = """
  ..=========....
  ...========....
  ....######.....
  ....######====.
  ....######..===
  ...########..==
  ..##########.==
  .#####oo#####==
  .##o#o==o#o###.
  .####o==o####..
  .##o##oo##o##..
  .############..
  .============..
  ..##########...
  ..##########...
  ...========....
  """

const amphora_drawing = """
  ....=======....
  .....#####.....
  .#############.
  .#...=====...#.
  .#...#####...#.
  .##.#######.##.
  ..===========..
  .#ooo#ooo#ooo#.
  .#o#o#o#o#o#o#.
  .#o#ooo#ooo#o#.
  ..===========..
  ..###########..
  ...##o#o#o##...
  ....#######....
  .....#####.....
  ....=======....
  """

const bottle_drawing = """
  .....=====.....
  ......###......
  .....#####.....
  ....##o#o##....
  ....##ooo##....
  ....###o###....
  .....=====.....
  ...#########...
  ..###oo#oo###..
  .###ooooooo###.
  .###ooooooo###.
  .####ooooo####.
  .#####ooo#####.
  ..#####o#####..
  ...#########...
  ....=======....
  """

const urn_drawing = """
  ......===......
  .....#####.....
  ...#########...
  ..===========..
  ....#######....
  ==###########==
  =.#o###o###o#.=
  =.o#o#o#o#o#o.=
  ==###o###o###==
  ..###########..
  ..===========..
  ...#########...
  ....##o#o##....
  .....#####.....
  .....#####.....
  ...=========...
  """

const ming_drawing = """
  ....ooooooo....
  .....#####.....
  .....#=#=#.....
  ...ooooooooo...
  .##=#=#=#=#=##.
  ###############
  ##oo####ooo##=#
  #o##o##o###o###
  ####o##o#o#o##o
  #=##o##o##o##o#
  .####oo#####oo.
  ..#######=###..
  ...#########...
  ....=#=#=#=....
  ....#######....
  ...ooooooooo...
  """

test "every drawing has the same size" {
  lines = each(Vase.all).drawing.lines()
  expect lines.size == height and lines.all(line => line.size == width)
}
