import ./helpers/player { lone_round, round_in_game }
import ./helpers/sight { Sight, Tag }
import ./level { LevelIndex, levels }
import ./palette
import ./repair { Fate }
import ./scene

// Plays to the end, keeping every piece on course but the neglected ones.
fn Round.play_neglecting(edit self, neglected: [Piece]) {
  while not @is_over() { @tick_neglecting(neglected) }
}

fn Round.tick_neglecting(edit self, neglected: [Piece]) {
  for piece in @loose_pieces() {
    if not neglected.has(piece) { @strays[piece].drift = 0 }
  }

  @tick_watching()
}

test "if every piece is on course, a whole vase lands on the shelf" (index: LevelIndex, seed: u32) {
  var round = lone_round(index, seed)
  round.play_neglecting([])
  expect round.loose_pieces() == [whole_vase]
  pixels = round.pixels(whole_vase, round.pose(whole_vase))
  expect pixels.size == round.level.vase.cells().size
  expect pixels.map(pixel => pixel.y).max() == room.shelf_y - 1
}

test "a neglected piece is the only hole, unless it meets its mate anyway" (
  index: LevelIndex,
  seed: u32,
  choice: u8,
) {
  var round = lone_round(index, seed)
  neglected: Piece = 1 + Int(choice) % (2 * round.level.break_count)

  // This checks at each tick that it joins only if it's seen to meet.
  round.play_neglecting([neglected])
  has_joined =
    round.repair.fates[neglected] is :merged and round.repair.fates[mate(neglected)] is :merged
  for cell, shard in round.accident.shards {
    expect round.repair.is_hole(cell) == (breaks.is_within(shard, neglected) and not has_joined)
  }
}

test "a piece that's a pat off course joins its mate if it grazes it, and is lost if it doesn't" {
  (neglected, fate) = each((2, Fate.merged), (7, Fate.lost))
  var round = lone_round(4, 0)
  round.play_neglecting([neglected])
  expect round.drift(neglected).abs() == 1 and round.repair.fates[neglected] == fate
}

test "left alone, every break is missed just at its moment" (index: LevelIndex, seed: u32) {
  var round = lone_round(index, seed)
  while not round.is_over() {
    before = round.repair.fates
    round.tick()
    for broken, fate in before {
      if fate is not :broken { continue }
      (first, second) = halves(broken)
      if round.time() <= F64(broken) {
        expect round.time() == F64(broken)
        expect [first, second].count(half => round.repair.fates[half] is :lost) == 1
      } else {
        expect round.repair.fates[broken] is :broken
      }
    }
  }

  expect round.repair.percent_saved() < 100
}

test "pieces that meet by a lucky ricochet join, so such an accident isn't played" {
  var rng = random.new(193)
  var round = Round.deal(levels[4], edit rng)
  expect round != lone_round(4, 193)
  while round.time() > 3.0 { round.tick() }
  expect round.repair.fates[3] is :merged and round.repair.fates[4] is :merged
}

test "once the cat has mended one break, the next may join by luck" {
  var round = lone_round(0, 23)
  round.play_neglecting([1, 2])
  expect round.repair.percent_saved() == 100
}

test "time hurries only while every piece is on course" {
  var round = lone_round(0, 1)
  start = round.clock
  round.tick()
  expect round.clock == start - 1
  for piece in round.loose_pieces() { round.strays[piece].drift = 0 }
  round.tick()
  expect round.clock == start - 4
}

test "no tick hurries past an instant at which a piece needs a pat" (index: LevelIndex, seed: u32) {
  var round = lone_round(index, seed)
  while not round.is_over() {
    for piece in round.loose_pieces() {
      round.strays[piece] = Stray { drift: 0, offset: drift_offset(0) }
    }

    var stepped = copy round
    round.tick()
    while stepped.clock > round.clock {
      expect stepped.loose_pieces().all(piece => stepped.drift(piece) == 0)
      stepped.step_back()
    }
  }
}

test "the hurry ends with the join that leaves something to pat" {
  var round = lone_round(0, 1)
  round.put_together(3, 4, round.true_pose(1).at.x)
  for piece in round.loose_pieces() {
    // They meet once they've slid for a tick.
    round.strays[piece] = Stray {
      drift: 0,
      offset: round.strays[piece].offset / (1.0 - slide_rate),
    }
  }

  start = round.clock
  round.tick()
  expect round.loose_pieces() == [1, 2] and round.clock == start - 1
}

// Lays two pieces on one spot, and has them stay there.
fn Round.put_together(edit self, a: Piece, b: Piece, x: F64) {
  for piece in [a, b] {
    drift = nearest((x - @true_pose(piece).at.x) / F64(pat_pixels))
    @strays[piece] = Stray { drift, offset: vec2(x, 36.0) - @true_pose(piece).at }
  }
}

test "matching pieces join as soon as they meet, and others pass through each other" {
  var round = lone_round(0, 1)
  round.put_together(2, 3, round.pose(2).at.x)
  round.tick()
  expect round.loose_pieces() == [2, 3, 4]
  round.put_together(3, 4, round.true_pose(1).at.x)
  round.tick()
  expect round.loose_pieces() == [1, 2]
}

// Returns where a piece's cells are, leaving out the holes in `mending`.
fn Round.seen_pixels(self, piece: Piece, mending: Repair) -> List<Pixel> {
  @accident.shapes[piece].placed(@pose(piece)).filter(pixel => not mending.is_hole(pixel.cell))
}

// Returns whether two pieces' pixels overlap or share a side.
fn Round.are_seen_to_meet(self, a: Piece, b: Piece, mending: Repair) -> Bool {
  (one, other) = (@seen_pixels(a, mending), @seen_pixels(b, mending))
  spots = Set.of(other.map(pixel => (pixel.x, pixel.y)))
  one.any(pixel => {
    [(0, 0), (1, 0), (-1, 0), (0, 1), (0, -1)].any(
      ((x, y)) => spots.has((pixel.x + x, pixel.y + y))
    )
  })
}

// Ticks, and checks that the pieces that joined are the ones that met.
fn Round.tick_watching(edit self) {
  before = copy self
  @tick()
  for broken in 0..@level.break_count {
    (a, b) = halves(broken)
    if @repair.is_loose(a) and @repair.is_loose(b) { expect not @are_seen_to_meet(a, b, @repair) }
    if before.repair.fates[broken] is not :broken or @repair.fates[broken] is :broken { continue }

    // In a hurry, a tick covers several instants. Two pieces that need the same pats at their
    // moment count as having met, since they're sliding to the same place.
    moment = broken * @level.beat_ticks
    var have_met = @clock <= moment and @drift(a) == @drift(b)
    for clock in max(@clock, moment)..before.clock {
      if Round { ..self, clock }.are_seen_to_meet(a, b, before.repair) { have_met = true }
    }

    expect have_met == (@repair.fates[a] is :merged and @repair.fates[b] is :merged)
  }
}

type SloppyPace = Size where 6 <= it <= 24

test "matching pieces join exactly when they're seen to meet" (
  index: LevelIndex,
  seed: u32,
  ticks_per_key: SloppyPace,
) {
  var round = lone_round(index, seed)
  while not round.is_over() {
    if player.next_move(round) is some(move) { round.play(move) }
    for _ in 0..ticks_per_key { round.tick_watching() }
  }
}

test "a pat's hop doesn't bring mates together without joining them" {
  var round = lone_round(4, 0), have_met = false
  for move in player.mashed_keys(0) {
    round.play(move)
    are_loose = round.repair.is_loose(3) and round.repair.is_loose(4)
    if are_loose and round.are_seen_to_meet(3, 4, round.repair) { have_met = true }
    round.tick()
  }

  expect round.is_over()
  expect not have_met or (round.repair.fates[3] is :merged and round.repair.fates[4] is :merged)
}

test "a piece that's held at any spot around its mate joins it only where they meet" {
  start = lone_round(each(0, 4), 1)
  (a, b) = halves(start.level.break_count - 1)
  for x in -18..=18 {
    for y in -30..=4 {
      var round = copy start
      round.strays[a] = Stray { drift: 0, offset: vec2(40.0, 36.0) - round.true_pose(a).at }
      at = vec2(40.0 + F64(x), 36.0 + F64(y))
      round.strays[b] = Stray { drift: 1, offset: at - round.true_pose(b).at }
      have_met = round.are_seen_to_meet(a, b, round.repair)
      round.judge(parent(a))
      expect round.repair.is_loose(parent(a)) == have_met
    }
  }
}

// Stands the cat just behind a piece.
fn Round.line_up(edit self, piece: Piece, side: Side) {
  @cat = Cat.new(@pose(piece).at.x - F64(5 * side.sign))
  @cat.dart(side)
}

fn Round.drifts(self) -> List<Int> { @strays.map(stray => stray.drift) }

test "a pat moves one piece one step, the way that the cat is facing" {
  var round = lone_round(0, 1), expected = round.drifts()
  side = each(Side.all)
  round.line_up(2, side)
  round.pat()
  expected[2] += side.sign
  expect round.drifts() == expected
}

// Gives a piece each pat that it needs, with no tick between them.
fn Round.pat_onto_course(edit self, piece: Piece) {
  @line_up(piece, if @drift(piece) < 0 { :right } else { :left })

  // The upper half of a tall piece takes the start of a leap.
  @play(:leap)
  for _ in 0..@drift(piece).abs() {
    for _ in 0..2 {
      if @target() != piece { @cat.tick() }
    }

    @play(:pat)
  }
}

type LastTicks = Size where 1 <= it <= 4

test "a pat in the last ticks before a moment saves the piece" (
  index: LevelIndex,
  seed: u32,
  choice: u8,
  ticks_left: LastTicks,
) {
  late: Piece = 1 + Int(choice) % (2 * levels[index].break_count)
  expect_late_save(lone_round(index, seed), late, ticks_left)
}

test "late pats save a piece that's barely in reach from the floor" {
  expect_late_save(lone_round(3, 130), late: 2, ticks_left: 2)
}

fn expect_late_save(take round: Round, late: Piece, ticks_left: LastTicks) {
  while round.clock > parent(late) * round.level.beat_ticks + ticks_left {
    round.tick_neglecting([late])
  }

  if round.repair.is_loose(late) { round.pat_onto_course(late) }
  for _ in 0..ticks_left { round.tick_watching() }
  expect round.repair.fates[late] is :merged and round.repair.fates[mate(late)] is :merged
}

test "a pat in the very last tick counts while the piece is still far off, and the next doesn't" {
  (ticks_left, fate) = each((1, Fate.merged), (0, Fate.lost))
  (late, drift) = each((5, 3), (7, 1), (14, 3))
  var round = lone_round(4, 0)
  while round.clock > parent(late) * round.level.beat_ticks + ticks_left {
    round.tick_neglecting([late])
  }

  expect round.drift(late).abs() == drift
  round.pat_onto_course(late)
  round.tick()
  expect round.repair.fates[late] == fate
  expect round.strays[late].offset.x.abs() >= F64(3 * drift) - 0.01
}

test "a pat doesn't slam down a piece that has just joined high in the air" {
  var round = lone_round(4, 3)
  for move in player.mashed_keys(3) {
    target = round.target()
    var untouched = copy round
    untouched.tick()
    round.play(move)
    round.tick()
    if target is some(piece) {
      expect round.strays[piece].offset.y <= untouched.strays[piece].offset.y
    }
  }
}

// In pixels above a piece's course.
type Height = Int where -10 <= it <= 30

test "at any height, a pat lifts a piece a little, and it settles again" (height: Height) {
  var resting = Stray { drift: 0, offset: vec2(0.0, F64(-height)) }
  var patted = Stray { ..resting, will_hop: true }
  for ticks in 1..=30 {
    resting.tick()
    patted.tick()
    lift = resting.offset.y - patted.offset.y
    if ticks == 1 { expect 2.0 <= lift <= 3.0 }
    if ticks == 30 { expect 0.0 <= lift < 0.01 }
  }
}

test "a pat misses a piece that's overhead" {
  var round = lone_round(0, 1)
  round.line_up(2, :right)
  round.strays[2].offset.y = -20.0
  round.pat()
  expect round.drifts() == lone_round(0, 1).drifts()
}

test "a pat can knock a piece off its course" {
  var round = round_in_game(0, 3)
  for drift in [-1, 0, 1] {
    round.play(:pat)
    expect round.drift(3) == drift
    for _ in 0..6 { round.tick() }
  }
}

test "a pat that doesn't help is a fumble, even once the vase is whole" {
  var round = round_in_game(0, 3)
  for has_fumbled in [false, false, true] {
    round.play(:pat)
    expect round.has_fumbled == has_fumbled
  }

  round.play_neglecting([])
  expect round.has_fumbled and round.repair.percent_saved() == 100
}

test "a pat into a wall is a fumble, though the piece stays where it is" {
  var round = lone_round(0, 1)
  round.line_up(2, each(Side.all))
  for _ in 0..100 { round.pat() }
  before = round.drifts()
  round.has_fumbled = false
  round.pat()
  expect round.has_fumbled and round.drifts() == before
}

test "at the top of a leap, a pat misses a piece that's on the floor" {
  var round = round_in_game(0, 3)
  expect round.target() == 3
  round.play(:leap)
  for _ in 0..13 { round.tick() }
  round.play(:pat)
  expect round.target() is none and round.drifts() == round_in_game(0, 3).drifts()
}

fn Round.marked_tags(self) -> List<Tag> {
  Sight.of(scene.backward(self)).tags().filter(tag => tag.is_marked())
}

test "a pat hits just the piece whose tag is marked, and helps just if it's in square brackets" (
  index: LevelIndex,
  seed: u32,
) {
  player.watch_mashed(index, seed, round => expect_true_marks(round))
}

// The piece that's hit is the one that hops, since a wall may keep it from going any further.
fn expect_true_marks(round: Round) {
  var patted = Round { ..round, has_fumbled: false }
  patted.play(:pat)
  hit = round.loose_pieces().filter(piece => patted.strays[piece] != round.strays[piece])
  marked = round.marked_tags()
  expect marked.size == hit.size <= 1
  expect patted.has_fumbled == marked.any(tag => tag.text.starts_with("!"))
  for piece in hit {
    tag = marked[0]
    expect tag.letter == palette.badge(parent(piece), round.level.break_count).0
    expect tag.pats == -round.drift(piece)
    expect (F64(tag.at.x) - round.seen_middle(piece).x).abs() <= F64(tag.text.char_count())
    expect tag.text.starts_with("[") == (patted.drift(piece).abs() == tag.pats.abs() - 1)
  }
}

test "a hole can't be patted" {
  var round = lone_round(3, 12)
  while not round.repair.is_loose(1) { round.tick() }
  round.cat = Cat.new(20.0)
  intact = round.accident.shapes[1].placed(round.pose(1))
  expect intact.any(pixel => round.cat.can_reach(pixel.x, pixel.y))
  expect round.drift(1) == -2 and (round.seen_middle(1).x - 40.0).abs() <= 2.0
  expect round.marked_tags().is_empty()

  before = round.drifts()
  round.play(:pat)
  expect round.target() is none and round.drifts() == before
}

test "in a crowd, a pat goes to the piece that it helps" {
  var round = lone_round(0, 1)
  round.put_together(2, 3, round.pose(2).at.x)
  round.strays[2].drift = -1
  round.strays[3].drift = 1
  round.line_up(2, :right)
  expect round.target() == 2
  round.line_up(2, :left)
  expect round.target() == 3
}

test "of two pieces that a pat would help, it goes to the nearer" {
  (near, far) = each((2, 3), (3, 2))
  var round = lone_round(0, 1)
  round.put_together(2, 3, 40.0)
  round.strays[far].offset.x += each(-3.0, 3.0)
  for piece in round.loose_pieces() { round.strays[piece].drift = -1 }
  round.line_up(near, :right)
  expect round.is_in_reach(far) and round.target() == near
}

test "a piece can't be patted through a wall" {
  var round = lone_round(0, 1)
  round.line_up(2, each(Side.all))
  for _ in 0..100 { round.pat() }
  expect 0.0 < round.true_pose(2).at.x + drift_offset(round.drift(2)).x < F64(room.width)
}

test "the piece that's left after a miss stays where it was" {
  var round = lone_round(0, 1)
  while round.clock > round.level.beat_ticks + 1 { round.tick() }
  before = copy round
  round.tick()
  kept: Piece = if round.repair.fates[3] is :lost { 4 } else { 3 }
  expect (round.seen_middle(1) - before.seen_middle(kept)).length() <= 2.0
}

fn Round.seen_middle(self, piece: Piece) -> Point { sight.middle_of(@pixels(piece, @pose(piece))) }

test "a piece with holes can be patted back from a wall" {
  var round = lone_round(3, 12)
  while not round.repair.is_loose(1) { round.tick() }
  round.pin_to_wall(1, :right)
  expect round.target() == 1
}

// Puts a piece against a wall, and has the cat run to that wall and turn around.
fn Round.pin_to_wall(edit self, piece: Piece, wall: Side) {
  @strays[piece] = Stray { drift: 20 * wall.sign, offset: drift_offset(20 * wall.sign) }
  for _ in 0..room.width {
    @cat.dart(wall)
    @cat.tick()
  }

  @cat.dart(if wall is :left { :right } else { :left })
  @cat.tick()
}

test "however breaks end, a new piece starts where its cells were, and no wall hides it" (
  index: LevelIndex,
  seed: u32,
) {
  expect_well_placed(index, seed)
}

test "a piece that has lost all but its top is in the air, and a leap reaches it by a wall" {
  expect_well_placed(4, 1_003_629)
}

fn expect_well_placed(index: LevelIndex, seed: u32) {
  var round = lone_round(index, seed), rng = random.new(seed)
  for broken in reverse 0..round.level.break_count {
    round.clock = broken * round.level.beat_ticks
    (a, b) = halves(broken)
    before = round.pixels(a, round.pose(a)) + round.pixels(b, round.pose(b))
    if rng.chance(0.4) { round.join(a, b) } else { round.lose([a, b][rng.below(2)]) }
    kept = before.filter(pixel => not round.repair.is_hole(pixel.cell))
    expect (round.seen_middle(broken) - sight.middle_of(kept)).length() <= 2.0

    if broken == whole_vase { return }
    for wall in Side.all {
      var pinned = copy round
      for other in pinned.loose_pieces() { pinned.strays[other].drift = 0 }
      pinned.pin_to_wall(broken, wall)
      if pinned.pixels(broken, pinned.pose(broken)).all(pixel => pixel.y < room.floor_y - 11) {
        pinned.cat.leap()
        for _ in 0..2 { pinned.cat.tick() }
      }

      expect pinned.target() == broken and 3.0 <= pinned.seen_middle(broken).x <= 77.0
    }
  }
}

test "five keys a second are enough to make any vase whole" (index: LevelIndex, seed: u32) {
  expect percent_at_pace(index, seed, ticks_per_key: 6) == 100
}

test "the cat can get behind a piece that's against a wall" {
  expect percent_at_pace(3, 98, ticks_per_key: 6) == 100
  expect percent_at_pace(4, 46, ticks_per_key: 6) == 100
}

fn percent_at_pace(index: LevelIndex, seed: u32, ticks_per_key: Size) -> Int {
  var round = lone_round(index, seed)
  player.play_to_end(edit round, ticks_per_key)
  round.repair.percent_saved()
}

test "whatever the cat does, each cell is in one piece, and no break outlasts its moment" (
  index: LevelIndex,
  seed: u32,
) {
  var round = lone_round(index, seed)
  for moves in player.mashed_keys(seed).chunks(15) {
    for move in moves {
      round.play(move)
      round.tick()
      for broken, fate in round.repair.fates {
        expect fate is not :broken or round.time() > F64(broken)
      }
    }

    var cells = List<Size>()
    for piece, fate in round.repair.fates {
      if fate is :loose | :lost {
        cells.append(round.pixels(piece, round.pose(piece)).map(pixel => pixel.cell))
      }
    }

    expect cells.sorted() == List.filled_by(round.accident.cells.size, cell => Size(cell))
  }

  expect round.is_over()
}
