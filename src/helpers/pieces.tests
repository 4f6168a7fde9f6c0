// Compares the pieces that a screen shows with the ones that its round has.
import ../room
import ../round { Round }
import ../vase { Rgb }
import ./sight { Sight, Spot }

pub const outline_blue: Rgb = 0x46557f
pub const lost_gray: Rgb = 0x484452

pub fn expect_pieces(seen: Sight, played: Round) {
  (glazed, expected) = (seen.glazed(played.level.vase), expected_pieces(played))
  for spot, color in glazed { expect expected.get(spot) == color }
  for spot, _ in expected { expect glazed.has(spot) or is_hidden(spot, seen) }
}

// Where the round has its loose pieces. A later piece is in front of an earlier one.
pub fn expected_pieces(played: Round) -> Map<Spot, Rgb> {
  var pixels = Map<Spot, Rgb>()
  for piece in played.loose_pieces() {
    for pixel in played.pixels(piece, played.pose(piece)) {
      pixels[Spot { x: pixel.x, y: pixel.y }] = played.accident.cells[pixel.cell].color
    }
  }

  pixels
}

// Only a tag, a spark, the cat's head or the edge of the screen may hide a part of a piece.
pub fn is_hidden(spot: Spot, seen: Sight) -> Bool {
  is_covered(spot, seen) or is_on_head(spot, seen)
}

pub fn is_covered(spot: Spot, seen: Sight) -> Bool {
  if not (0 <= spot.x < room.width and 0 <= spot.y < room.height) { return true }
  glyph = seen.rows[spot.y / 2].get(spot.x) else ' '
  if glyph is 'A'..='G' | '<' | '>' | '✓' | '[' | ']' | '!' { return true }
  seen.figures.get(spot) is some(0xfff2a8 | 0xff6b6b)
}

// The head is five pixels wide and four high, with a gap between the ears.
pub fn is_on_head(spot: Spot, seen: Sight) -> Bool {
  [one, other] = seen.eyes() else panic("the cat can't be seen")
  (across, down) = ((spot.x - (one.x + other.x) / 2).abs(), spot.y - one.y)
  (across <= 2 and -1 <= down <= 1) or (across == 2 and down == -2)
}
