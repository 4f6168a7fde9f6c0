// The vase broke into 1 and 2, and then 1 broke into 3 and 4.
fn three_shards() -> Repair { Repair.new([2, 2, 3, 4], 2) }

test "joining in the reverse order of the breaks makes the vase whole" {
  var repair = three_shards()
  expect repair.join(4, 3) and repair.owners == [2, 2, 1, 1]
  expect repair.join(1, 2) and repair.owners == [0, 0, 0, 0]
  expect repair.percent_saved() == 100
}

test "pieces from different breaks don't join" {
  var repair = three_shards()
  (a, b) = each((2, 3), (4, 2), (3, 3), (0, 2), (5, 6))
  expect not repair.join(a, b) and repair == three_shards()
}

test "a larger break waits for the smaller one" {
  var repair = three_shards()
  expect not repair.join(1, 2)
}

test "a missed shard is a hole for good, and the rest can still be mended" {
  var repair = three_shards()
  repair.lose(3)
  expect not repair.join(3, 4)
  expect repair.join(1, 2) and repair.owners == [0, 0, 3, 0]
  expect repair.is_hole(2) and not repair.is_hole(3) and repair.percent_saved() == 75
}

test "a lost piece counts for the shards that are still in it, and a hole isn't counted again" {
  var mending = Repair.new([4, 5, 6, 7, 8], 4)
  expect mending.missed_shard_count() == 0
  mending.lose(7)
  expect mending.join(5, 6) and mending.join(3, 4)
  expect mending.missed_shard_count() == 1
  mending.lose(1)
  expect mending.missed_shard_count() == 3
}
