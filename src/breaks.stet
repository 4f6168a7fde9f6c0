// How the pieces of a vase are related. Every break splits one piece in two, so they form a binary
// tree, which is numbered like a heap. Piece 0 is the whole vase, and piece n breaks into pieces
// 2n + 1 and 2n + 2. Pieces break in the order of their numbers, and a break goes by the number of
// the piece that broke. A *shard* is a piece that never broke.

pub type Piece = Size

pub const whole_vase: Piece = 0

pub fn piece_count(break_count: Size) -> Size { 2 * break_count + 1 }

pub fn halves(piece: Piece) -> (Piece, Piece) { (2 * piece + 1, 2 * piece + 2) }

// Returns the piece that this one broke from.
pub fn parent(piece: Piece) -> Piece {
  require piece != whole_vase
  claim piece == 2 * result + 1 or piece == 2 * result + 2

  (piece - 1) / 2
}

// Returns the other piece from the same break.
pub fn mate(piece: Piece) -> Piece {
  require piece != whole_vase
  claim result != piece and result != whole_vase and parent(result) == parent(piece)

  if piece % 2 == 1 { piece + 1 } else { piece - 1 }
}

// Returns whether `piece` is `larger`, or was once a part of it.
pub fn is_within(piece: Piece, larger: Piece) -> Bool {
  piece == larger or (piece > larger and is_within(parent(piece), larger))
}

// What the claims use in place of `is_within`, so that a slip in that one wouldn't change them.
pub spec fn came_from(piece: Int, larger: Int) -> Bool {
  decreases max(piece, 0)

  piece == larger or (piece > whole_vase and came_from((piece - 1) / 2, larger))
}

pub spec fn came_from_a_half(piece: Int, larger: Int) -> Bool {
  came_from(piece, 2 * larger + 1) or came_from(piece, 2 * larger + 2)
}

pub proof fn is_made_of_its_halves(larger: Piece) {
  claim every piece: Piece {
    came_from(piece, larger) == (piece == larger or came_from_a_half(piece, larger))
  } by {
    descends_through_a_half(piece, larger)
  }
}

proof fn descends_through_a_half(piece: Piece, larger: Piece) {
  decreases piece
  claim came_from(piece, larger) == (piece == larger or came_from_a_half(piece, larger))

  if piece != whole_vase { descends_through_a_half(parent(piece), larger) }
}

// Returns how many shards a piece ends up in.
pub fn shard_count(piece: Piece, break_count: Size) -> Size {
  if piece >= break_count { return 1 }
  (first, second) = halves(piece)
  shard_count(first, break_count) + shard_count(second, break_count)
}

expect halves(whole_vase) == (1, 2) and halves(2) == (5, 6)
expect mate(5) == 6 and mate(6) == 5 and parent(6) == 2
expect shard_count(whole_vase, 4) == 5 and shard_count(1, 4) == 3 and shard_count(4, 4) == 1
expect is_within(7, 1) and is_within(7, 7) and not is_within(7, 2) and not is_within(1, 7)
