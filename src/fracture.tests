import ./vase { Vase }

type BreakCount = Size where it <= 7

fn is_connected(patch: [Cell]) -> Bool {
  var unseen = Set.of(patch.map(cell => (cell.x, cell.y)))
  var pending: List<(Int, Int)> = [(patch[0].x, patch[0].y)]
  while pending.pop() is some((x, y)) {
    if not unseen.has((x, y)) { continue }
    _ = unseen.swap_remove((x, y))
    pending.extend([(x - 1, y), (x + 1, y), (x, y - 1), (x, y + 1)])
  }

  unseen.is_empty()
}

test "the shards share out all of the cells, in patches large enough to see" (
  design: Vase,
  break_count: BreakCount,
  seed: u32,
) {
  var rng = random.new(seed), total = 0
  cells = design.cells()
  shards = shatter(cells, break_count, edit rng)
  for shard in break_count..=2 * break_count {
    patch = positions_where(shards, owner => owner == shard).map(cell => cells[cell])
    expect patch.size >= 8 and is_connected(patch)
    total += patch.size
  }

  expect total == cells.size
}

test "another seed gives other cracks" {
  var one = random.new(1), other = random.new(2)
  expect shatter(Vase.jug.cells(), 3, edit one) != shatter(Vase.jug.cells(), 3, edit other)
}
