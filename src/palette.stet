// The colors and letters that the room and the rows of text share.
import extra/tui { Style }
import ./breaks { Piece }
import ./picture { ink }
import ./vase { Rgb }

pub const good: Rgb = 0x7ee787
pub const bad: Rgb = 0xff6b6b

const text_background: Rgb = 0x0d0f1a
const break_colors: [Rgb; 4] = [0xffd75f, 0xff87d7, 0x5fd7ff, 0xd0d0d0]

pub fn text_style(color: Rgb) -> Style { ink(color, on: text_background) }

// Breaks are lettered in the order that the player comes to them. Returns a letter and its color.
pub fn badge(broken: Piece, break_count: Size) -> (Char, Rgb) {
  turn = break_count - 1 - broken
  (Char(u8('A' + turn)), break_colors[turn % break_colors.size])
}

expect badge(2, 3).0 == 'A' and badge(0, 3).0 == 'C'
