import random
import ./vase { Vase }

test "every frame shows each cell once, apart from those of the missed shard" (
  design: Vase,
  seed: u32,
) {
  var rng = random.new(seed)
  accident = Accident.new(design, 3, edit rng)
  var mending = Repair.new(accident.shards, 3)
  mending.lose(6)
  expect mending.join(3, 4) and mending.join(1, 2)

  kept = List
    .filled_by(accident.cells.size, cell => Size(cell))
    .filter(cell => accident.shards[cell] != 6)
  for ticks in 0..200 {
    expect pixels_at(accident, mending, time_after(ticks)).map(pixel => pixel.cell).sorted() == kept
  }
}

test "at the very moment of a break, the halves take the place of the piece" {
  expect exists_at(1, 2, 0.99) and not exists_at(3, 2, 0.99)
  expect exists_at(3, 2, 1.0) and not exists_at(1, 2, 1.0)
}
