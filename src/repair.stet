// Which piece each cell of the vase belongs to, and which pieces may join. This module knows
// nothing of time or space, and it's the only one that can move a cell from one piece to another.
import ./breaks { Piece, came_from, mate, parent, piece_count, whole_vase }

pub type Fate =
  | broken  // Its own break isn't settled yet, so it doesn't exist.
  | loose   // It's in play.
  | merged  // It has become part of the piece that it broke from.
  | lost    // It missed its moment, and stays behind.

// `owners` and `shards` have an item for each cell, and `fates` has one for each piece.
pub type Repair {
  pub readonly owners: List<Piece>,
  // Only claims read this. As a ProofOnly, it would leave the tests no way to compare two games.
  pub readonly shards: List<Piece>,
  pub readonly fates: List<Fate>,
}
  claim @fates.size % 2 == 1
  claim @fates[whole_vase] is :broken | :loose
  // A shard has no break of its own to settle.
  claim every piece in @fates.size / 2..@fates.size { @fates[piece] is not :broken }
  // A cell has one owner, and that's always a piece that exists.
  claim every owner in @owners { owner < @fates.size and @fates[owner] is :loose | :lost }
  // A piece stays broken exactly until both of its halves are dealt with. Those can't be broken
  // then, so the same goes for every smaller break below it.
  claim every piece in 1..@fates.size {
    (@fates[(piece - 1) / 2] is :broken) == (@fates[piece] is :broken | :loose)
  }
  // A cell is in its own shard, or in a piece which that shard was once a part of.
  claim @shards.size == @owners.size
  claim every cell, shard in @shards {
    shard >= @fates.size / 2 and came_from(shard, @owners[cell])
  }
  // A piece that exists has all of its shards' cells, apart from the holes.
  claim every cell, shard in @shards {
    every piece, fate in @fates {
      if fate is :loose | :lost and came_from(shard, piece) {
        @owners[cell] == piece or @fates[@owners[cell]] is :lost
      }
    }
  }

pub proof fn holes_are_the_missed_shards(mending: Repair, cell: Size) {
  require cell < mending.owners.size
  claim mending.is_hole(cell) == any piece in 0..mending.fates.size {
    mending.fates[piece] is :lost and came_from(mending.shards[cell], piece)
  }
}

// `shards` says which shard each cell ended up in.
pub fn Repair.new(shards: [Piece], break_count: Size) -> Repair {
  require shards.all(shard => break_count <= shard <= 2 * break_count)
  claim result.owners == shards and result.shards == shards
  claim result.fates.size == 2 * break_count + 1
  claim every fate in result.fates { fate is :broken | :loose }
  claim every cell in 0..shards.size { not result.is_hole(cell) }

  fates: List<Fate> = List.filled_by(piece_count(break_count), piece => {
    if piece < break_count { Fate.broken } else { Fate.loose }
  })

  Repair { owners: copy shards, shards: copy shards, fates }
}

pub fn Repair.is_loose(self, piece: Piece) -> Bool {
  piece < @fates.size and @fates[piece] is :loose
}

// Returns the unsettled break whose moment comes first, as time runs backward.
pub fn Repair.next_break(self) -> Piece? { @fates.find_last_where(fate => fate is :broken) }

// Joins two pieces into the one that they broke from. Returns false if they can't be joined.
pub fn Repair.join(edit self, a: Piece, b: Piece) -> Bool {
  claim result == (are_from_one_break(a, b) and (old self).is_loose(a) and (old self).is_loose(b))
  claim if not result { identical(self, old self) }
  claim @owners.size == (old @owners).size and @fates.size == (old @fates).size
  claim if result {
    every cell, was in old @owners {
      @owners[cell] == if was == a or was == b { parent(a) } else { was }
    }
  }

  claim if result {
    every piece, was in old @fates {
      @fates[piece]
        == if piece == a or piece == b {
          Fate.merged
        } else if piece == parent(a) {
          Fate.loose
        } else {
          was
        }
    }
  }

  // Joining neither makes a hole nor fills one.
  claim every cell in 0..@owners.size { @is_hole(cell) == (old self).is_hole(cell) }

  if a == whole_vase or not @is_loose(a) or not @is_loose(b) or b != mate(a) { return false }
  joined = parent(a)
  proof breaks.is_made_of_its_halves(joined)
  @owners = @owners.map(owner => if owner == a or owner == b { joined } else { owner })
  @fates[a] = :merged
  @fates[b] = :merged
  @fates[joined] = :loose
  true
}

spec fn are_from_one_break(a: Int, b: Int) -> Bool {
  min(a, b) % 2 == 1 and max(a, b) == min(a, b) + 1
}

// Settles a break without one of its pieces. The other goes on as the piece that they broke from.
pub fn Repair.lose(edit self, missed: Piece) {
  require missed != whole_vase and @is_loose(missed) and @is_loose(mate(missed))
  claim @owners.size == (old @owners).size and @fates.size == (old @fates).size
  claim every cell, was in old @owners {
    @owners[cell] == if was == mate(missed) { parent(missed) } else { was }
  }

  claim @fates[missed] is :lost and @fates[mate(missed)] is :merged
  claim @fates[parent(missed)] is :loose
  claim every piece, was in old @fates {
    @fates[piece] == was or piece == missed or piece == mate(missed) or piece == parent(missed)
  }

  // The new holes are the cells of the missed piece, and no others.
  claim every cell, was in old @owners {
    @is_hole(cell) == (was == missed or (old self).is_hole(cell))
  }

  kept = mate(missed)
  heir = parent(missed)
  proof breaks.is_made_of_its_halves(heir)
  @owners = @owners.map(owner => if owner == kept { heir } else { owner })
  @fates[missed] = :lost
  @fates[kept] = :merged
  @fates[heir] = :loose
}

pub fn Repair.is_hole(self, cell: Size) -> Bool {
  require cell < @owners.size

  @fates[@owners[cell]] is :lost
}

spec fn Repair.is_in_lost_piece(self, piece: Int) -> Bool {
  any larger in 0..@fates.size { @fates[larger] is :lost and came_from(piece, larger) }
}

pub spec fn Repair.missed_shards(self) -> Int {
  range_list(@fates.size / 2, @fates.size).count(shard => @is_in_lost_piece(shard))
}

// Counts the shards that have been lost, alone or as a part of a larger piece.
pub fn Repair.missed_shard_count(self) -> Size {
  claim result == @missed_shards()

  first_shard = @fates.size / 2
  List.filled_by(first_shard + 1, n => Piece(first_shard + n)).count(shard => @is_missed(shard))
}

fn Repair.is_missed(self, piece: Piece) -> Bool {
  require piece < @fates.size
  claim result == @is_in_lost_piece(piece)

  @fates[piece] is :lost or (piece != whole_vase and @is_missed(parent(piece)))
}

// This rounds down, so only a vase with no holes gets 100.
pub fn Repair.percent_saved(self) -> Int {
  require not @owners.is_empty()
  claim (result == 100) == every cell in 0..@owners.size { not @is_hole(cell) }

  100 * @owners.count(owner => @fates[owner] is not :lost) / @owners.size
}
