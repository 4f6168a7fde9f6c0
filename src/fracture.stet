// Where the cracks run.
import random { Rng }
import ./breaks { Piece, halves, shard_count, whole_vase }
import ./vase { Cell }

// A smaller shard would be hard to see.
const min_shard_cells = 8

// Returns the shard that each cell ends up in. Every piece along the way is one connected patch.
pub fn shatter(cells: [Cell], break_count: Size, edit rng: Rng) -> List<Piece> {
  // With this much to spare, nearly every first try is good.
  require cells.size >= 2 * min_shard_cells * (break_count + 1)

  neighbors = cells.map(cell => positions_where(cells, other => are_adjacent(cell, other)))
  loop {
    var patchwork = Patchwork { neighbors, owners: List.filled(cells.size, whole_vase) }
    for piece in 0..break_count { patchwork.split(piece, break_count, edit rng) }
    if not has_splinter(patchwork.owners) { return patchwork.owners }
  }
}

fn has_splinter(shards: [Piece]) -> Bool {
  shards.any(shard => shards.count(other => other == shard) < min_shard_cells)
}

fn are_adjacent(a: Cell, b: Cell) -> Bool { (a.x - b.x).abs() + (a.y - b.y).abs() == 1 }

fn positions_where<T>(items: [T], is_wanted: fn(T) -> Bool) -> List<Size> {
  var positions = List<Size>()
  for position, item in items {
    if is_wanted(item) { positions.push(position) }
  }

  positions
}

// Both lists have an item for each cell.
type Patchwork { neighbors: List<List<Size>>, owners: List<Piece> }

// One half of a break, as it grows. `edge` has the cells that it may grow into.
type Half { piece: Piece, shards: Size, edge: List<Size>, size: Size = 0 }

// The halves grow at random from opposite ends of the piece, and the crack is where they meet.
fn Patchwork.split(edit self, piece: Piece, break_count: Size, edit rng: Rng) {
  start = rng.choice(positions_where(@owners, owner => owner == piece))
    else panic("a vase has many more cells than shards")
  one_end = @farthest_from(start)
  (a, b) = halves(piece)
  var first = Half { piece: a, shards: shard_count(a, break_count), edge: [one_end] }
  var second = Half {
    piece: b,
    shards: shard_count(b, break_count),
    edge: [@farthest_from(one_end)],
  }

  while not (first.edge.is_empty() and second.edge.is_empty()) {
    // The half with fewer cells for each of its shards goes next, so shards are of similar sizes.
    is_behind = first.size * second.shards <= second.size * first.shards
    if second.edge.is_empty() or (is_behind and not first.edge.is_empty()) {
      @grow(edit first, piece, edit rng)
    } else {
      @grow(edit second, piece, edit rng)
    }
  }
}

fn Patchwork.grow(edit self, edit half: Half, breaking: Piece, edit rng: Rng) {
  cell = half.edge.swap_remove(rng.below(half.edge.size))
  if @owners[cell] != breaking { return }
  @owners[cell] = half.piece
  half.size += 1
  half.edge.extend(@neighbors[cell])
}

// Returns the cell of the same piece that takes the most steps to reach.
fn Patchwork.farthest_from(self, start: Size) -> Size {
  var reached: List<Size> = [start], visited = 0
  while visited < reached.size {
    for cell in @neighbors[reached[visited]] {
      if @owners[cell] == @owners[start] { reached.push_unique(cell) }
    }

    visited += 1
  }

  reached[reached.size - 1]
}
