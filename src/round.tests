import ./level { LevelIndex, levels }

fn round_of(index: LevelIndex, seed: u32) -> Round {
  var rng = random.new(seed)
  Round.new(levels[index], edit rng)
}

// Plays to the end, keeping every piece on course but the neglected ones.
fn Round.play_neglecting(edit self, neglected: [Piece]) {
  while not @is_over() {
    for piece in @loose_pieces() {
      if not neglected.has(piece) { @strays[piece].drift = 0 }
    }

    @tick()
  }
}

test "if every piece is on course, a whole vase lands on the shelf" (index: LevelIndex, seed: u32) {
  var round = round_of(index, seed)
  round.play_neglecting([])
  expect round.loose_pieces() == [whole_vase]
  pixels = round.pixels(whole_vase, round.pose(whole_vase))
  expect pixels.size == round.level.vase.cells().size
  expect pixels.map(pixel => pixel.y).max() == room.shelf_y - 1
}

test "a neglected piece is the only hole" (index: LevelIndex, seed: u32, choice: u8) {
  var round = round_of(index, seed)
  neglected: Piece = 1 + Int(choice) % (2 * round.level.break_count)
  round.play_neglecting([neglected])
  for cell, shard in round.accident.shards {
    expect round.repair.is_hole(cell) == breaks.is_within(shard, neglected)
  }
}

// The piece that's left after a miss may be lying on its new mate, or slide across it.
fn Round.could_ricochet(self, half: Piece) -> Bool {
  half < @level.break_count and 0 <= half * @level.beat_ticks - @clock < 10
}

test "left alone, a break is missed just at its moment, unless a miss ricochets into it" (
  index: LevelIndex,
  seed: u32,
) {
  var round = round_of(index, seed)
  while not round.is_over() {
    before = round.repair.fates
    round.tick()
    for broken, fate in before {
      if fate is not :broken { continue }
      (first, second) = halves(broken)
      if round.time() <= F64(broken) {
        expect round.time() == F64(broken)
        expect [first, second].count(half => round.repair.fates[half] is :lost) == 1
      } else if not (round.could_ricochet(first) or round.could_ricochet(second)) {
        expect round.repair.fates[broken] is :broken
      }
    }
  }

  expect round.repair.percent_saved() < 100
}

test "pieces that meet by a lucky ricochet join" {
  var round = round_of(4, 3)
  while round.time() > 3.0 { round.tick() }
  expect round.repair.fates[3] is :merged and round.repair.fates[4] is :merged
}

test "time hurries only while every piece is on course" {
  var round = round_of(0, 1)
  start = round.clock
  round.tick()
  expect round.clock == start - 1
  for piece in round.loose_pieces() { round.strays[piece].drift = 0 }
  round.tick()
  expect round.clock == start - 4
}

// Lays two pieces on one spot, and has them stay there.
fn Round.put_together(edit self, a: Piece, b: Piece, x: F64) {
  for piece in [a, b] {
    drift = nearest((x - @true_pose(piece).at.x) / F64(pat_pixels))
    @strays[piece] = Stray { drift, offset: vec2(x, 36.0) - @true_pose(piece).at }
  }
}

test "matching pieces join as soon as they meet, and others pass through each other" {
  var round = round_of(0, 1)
  round.put_together(2, 3, round.pose(2).at.x)
  round.tick()
  expect round.loose_pieces() == [2, 3, 4]
  round.put_together(3, 4, round.true_pose(1).at.x)
  round.tick()
  expect round.loose_pieces() == [1, 2]
}
