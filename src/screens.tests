import ./breaks { Piece, halves, is_within, parent, whole_vase }
import ./cat { Cat }
import ./helpers/player
import ./helpers/sight { Sight, Spot, Tag }
import ./level { LevelIndex, Night }
import ./round { Round }
import ./vase { Rgb }

// The steady player mends every break, the slow one some, and the idle one none.
table Pace | ticks_per_key: Size {
  steady   | 6
  slow     | 18
  idle     | 10_000
}

// Goes on to the rewind, and plays it until the closing film starts.
fn Game.rewind_at(edit self, pace: Pace) {
  player.mend(edit self, pace.ticks_per_key, late_ticks: pace.ticks_per_key - 1)
}

// This goes by the misses that the player was told of, and doesn't ask the Repair.
fn was_missed(played: Round, cell: Size) -> Bool {
  played.outcomes.any(outcome => {
    outcome.lost is some(piece) and is_within(played.accident.shards[cell], piece)
  })
}

// The upright vase on a shelf, without its missed shards. Its drawing starts at `left`.
fn expected_vase(played: Round, left: Int) -> Map<Spot, Rgb> {
  var pixels = Map<Spot, Rgb>()
  for cell, place in played.level.vase.cells() {
    if was_missed(played, cell) { continue }
    pixels[Spot { x: left + place.x, y: room.shelf_y - 16 + place.y }] = place.color
  }

  pixels
}

fn expected_percent(played: Round) -> Int {
  100 * expected_vase(played, 0).size / played.level.vase.cells().size
}

fn expect_on_shelf(game: Game) {
  left = 24 - (game.round.accident.shapes[whole_vase].pivot.x.to_int() else panic("no pivot"))
  seen = Sight.new(draw(game, 1)).glazed(game.round.level.vase)
  expect seen == expected_vase(game.round, left)
  expect_colorless_vase(game, game.round, left)
}

fn expect_colorless_vase(game: Game, played: Round, left: Int) {
  blocks = Sight.new(draw(game, 1, has_color: false)).blocks()
  on_shelf = blocks.filter(spot => left <= spot.x < left + vase.width and spot.y < room.shelf_y)
  expect Set.of(on_shelf) == Set.of(expected_vase(played, left).keys())
}

test "the closing film, the score and the tally show a hole for just the missed shards" {
  paces: [Pace; 5] = each(
    [:idle, :steady, :slow, :steady, :slow],
    [:slow, :idle, :steady, :slow, :idle],
    [:steady, :slow, :idle, :idle, :steady],
  )

  var game = Game.new(each(1, 2)), rounds = List<Round>()
  for pace in paces {
    game.rewind_at(pace)
    rounds.push(game.round)
    expect_on_shelf(game)
    game.go_on()
    expect_on_shelf(game)
    expect draw(game, 1).text().contains("saved {expected_percent(game.round)}% of")
    game.go_on()
  }

  tally = draw(game, 1)
  seen = Sight.new(tally)
  for index, played in rounds {
    expect seen.glazed(played.level.vase) == expected_vase(played, 16 * index)
    expect_colorless_vase(game, played, 16 * index)
  }

  percents = rounds.map(played => expected_percent(played))
  expect tally.text().words().filter(word => word.ends_with("%")).join(" ")
    == percents.map(percent => "{percent}%").join(" ")
  expect tally.text().contains("{percents.count(percent => percent == 100)} of 5 vases whole")
}

test "a retry replaces the vase's holes, for better or worse" {
  (first_try, second_try) = each((Pace.idle, Pace.steady), (Pace.steady, Pace.idle))
  var game = Game.new(1)
  game.rewind_at(first_try)
  game.go_on()
  game.retry()
  game.rewind_at(second_try)
  played = game.round
  expect (expected_percent(played) == 100) == (second_try is :steady)
  for _ in 1..levels.size { game.rewind_at(:idle) }
  while game.phase is not :tally { game.go_on() }
  expect Sight.new(draw(game, 1)).glazed(:jug) == expected_vase(played, 0)
}

// Where the round has its loose pieces. A later piece is in front of an earlier one.
fn expected_pieces(played: Round) -> Map<Spot, Rgb> {
  var pixels = Map<Spot, Rgb>()
  for piece in played.loose_pieces() {
    for pixel in played.pixels(piece, played.pose(piece)) {
      pixels[Spot { x: pixel.x, y: pixel.y }] = played.accident.cells[pixel.cell].color
    }
  }

  pixels
}

// Only a tag, a spark, the cat's head or the edge of the screen may hide a part of a piece.
fn is_hidden(spot: Spot, seen: Sight) -> Bool { is_covered(spot, seen) or is_on_head(spot, seen) }

fn is_covered(spot: Spot, seen: Sight) -> Bool {
  if not (0 <= spot.x < room.width and 0 <= spot.y < room.height) { return true }
  glyph = seen.rows[spot.y / 2].get(spot.x) else ' '
  if glyph is 'A'..='G' | '<' | '>' | '✓' | '[' | ']' | '!' { return true }
  seen.figures.get(spot) is some(0xfff2a8 | 0xff6b6b)
}

fn expect_pieces(seen: Sight, played: Round) {
  (glazed, expected) = (seen.glazed(played.level.vase), expected_pieces(played))
  for spot, color in glazed { expect expected.get(spot) == color }
  for spot, _ in expected { expect glazed.has(spot) or is_hidden(spot, seen) }
}

fn letter_of(broken: Piece, played: Round) -> Char {
  "ABCDEFG".char_list()[played.level.break_count - 1 - broken]
}

// Each piece has its tag straight above it, unless something is in the way, and the arrows lead
// back to its course.
fn expect_tags(seen: Sight, played: Round) {
  (tags, pieces) = (seen.tags(), played.loose_pieces().filter(piece => piece != whole_vase))
  expect tags.size == pieces.size
  for tag in tags {
    expect tag.has_room(tags.filter(other => other != tag), seen.eyes())
  }

  for piece in pieces {
    letter = letter_of(parent(piece), played)
    (at, slack) = tag_anchor(played, piece)
    expect tags.any(tag => {
      gap = at.x - F64(tag.at.x)
      nearer = Tag { ..tag, at: Spot { ..tag.at, x: tag.at.x + if gap > 0.0 { 1 } else { -1 } } }
      is_blocked = not nearer.has_room(tags.filter(other => other != tag), seen.eyes())
      leeway = if is_blocked { F64(tag.width()) } else { 0.0 }
      is_above = gap.abs() <= slack + leeway and F64(tag.at.y) < at.y
      is_above and tag.letter == letter and tag.pats == -played.drift(piece)
    })
  }
}

// A piece with holes goes by the pixels that it has left, each of which is rounded to the grid.
fn tag_anchor(played: Round, piece: Piece) -> (room.Point, F64) {
  pose = played.pose(piece)
  pixels = played.pixels(piece, pose)
  is_intact = pixels == played.accident.shapes[piece].placed(pose)
  if is_intact { (pose.at, 0.5) } else { (sight.middle_of(pixels), 2.0) }
}

// The cat is drawn where it is, unless its head would then be through the wall that it faces.
fn expect_cat(seen: Sight, guilty: Cat) {
  x = if guilty.facing is :right { min(guilty.x.round(), 73.0) } else { max(guilty.x.round(), 6.0) }
  expect F64(seen.cat_x(guilty.facing)) == x
  for hair in seen.fur() {
    expect -6.0 <= (F64(hair.x) - x) * F64(guilty.facing.sign) <= 10.0
  }

  for eye in seen.eyes() {
    expect [3.0, 5.0].has((F64(eye.x) - x) * F64(guilty.facing.sign))
    expect guilty.feet_y() - eye.y is 6 | 7
  }
}

// The dot hasn't passed a break that's still open, and has reached each one that was missed.
fn expect_timeline(line: [Char], played: Round) {
  fates = played.repair.fates
  for broken in 0..played.level.break_count {
    moment = 1 + (line.find(letter_of(broken, played)) else panic("a break has no letter"))
    (first, second) = halves(broken)
    is_missed = fates[first] is :lost or fates[second] is :lost
    expect line[moment]
      == if fates[broken] is :broken { ' ' } else if is_missed { '✗' } else { '✓' }

    dot = line.find('●') else continue  // It's behind a letter.
    if fates[broken] is :broken { expect dot > moment }
    if is_missed { expect dot < moment }
  }
}

const outline_blue: Rgb = 0x46557f
const lost_gray: Rgb = 0x484452

// An outline is drawn only where one of the pieces should be.
fn expect_outlines(seen: Sight, played: Round) {
  on_course = played.loose_pieces().flat_map(piece => played.pixels(piece, played.true_pose(piece)))
  for spot in seen.spots_of([outline_blue]) {
    expect on_course.any(pixel => pixel.x == spot.x and pixel.y == spot.y)
  }
}

// A gray piece is drawn only where one was lost, or straight below that.
fn expect_lost_pieces(seen: Sight, played: Round) {
  var columns = Set<Int>()
  for outcome in played.outcomes {
    if outcome.lost is some(piece) {
      columns.extend(played.pixels(piece, outcome.pose).map(pixel => pixel.x))
    }
  }

  for spot in seen.spots_of([lost_gray]) { expect columns.has(spot.x) }
}

test "all through a round, the screen shows things as the round has them" {
  index: LevelIndex = each(0, 2, 4)
  ticks_per_key = each(6, 18)  // The second is slow enough to miss some breaks.
  var game = Game.new(3)
  for _ in 0..index { player.sit_through(edit game) }
  player.start_rewind(edit game)
  while game.phase is :rewinding {
    screen = draw(game, 1)
    expect_timeline(screen.text().lines()[1].char_list(), game.round)
    seen = Sight.new(screen)
    expect_pieces(seen, game.round)
    expect_outlines(seen, game.round)
    expect_lost_pieces(seen, game.round)
    expect_tags(seen, game.round)
    expect_cat(seen, game.round.cat)
    player.step(edit game, ticks_per_key)
  }
}

test "a stray piece has an outline, and only a missed one turns gray" {
  var game = Game.new(3)
  player.start_rewind(edit game)
  start = Sight.new(draw(game, 1))
  expect not start.spots_of([outline_blue]).is_empty() and start.spots_of([lost_gray]).is_empty()
  while game.round.outcomes.is_empty() { game.tick() }
  expect not Sight.new(draw(game, 1)).spots_of([lost_gray]).is_empty()
}

// The head is five pixels wide and four high, with a gap between the ears.
fn is_on_head(spot: Spot, seen: Sight) -> Bool {
  [one, other] = seen.eyes() else panic("the cat can't be seen")
  (across, down) = ((spot.x - (one.x + other.x) / 2).abs(), spot.y - one.y)
  (across <= 2 and -1 <= down <= 1) or (across == 2 and down == -2)
}

test "a shard that starts where the cat is shows in front of its body" {
  game = player.ready_game(2, seed: 3)
  seen = Sight.new(draw(game, 1))
  glazed = seen.glazed(:bottle)
  for pixel in game.round.pixels(5, game.round.pose(5)) {
    spot = Spot { x: pixel.x, y: pixel.y }
    expect glazed.has(spot) != is_on_head(spot, seen)
  }
}

test "with no color, the cat has blank eyes, and an edge against the shard that it stands on" {
  game = player.ready_game(0, seed: 3)
  seen = Sight.new(draw(game, 1))
  solid = Sight.new(draw(game, 1, has_color: false)).blocks()
  shards = seen.glazed(:jug)
  for spot, _ in shards { expect solid.has(spot) }
  for hair in seen.fur() {
    is_edge = not is_on_head(hair, seen) and hair.neighbors().any(next => shards.has(next))
    expect solid.has(hair) != is_edge
  }

  expect seen.eyes().count(eye => not solid.has(eye)) == 2
}

test "with no color, each eye has solid head on both sides, even against a shard" {
  game = player.ready_game(0, seed: 3)
  solid = Sight.new(draw(game, 1, has_color: false)).blocks()
  eye = Sight.new(draw(game, 1)).eyes()[each(0, 1)]
  expect not solid.has(eye) and eye.neighbors().all(next => solid.has(next))
}

test "whatever the cat does, pieces show in front of its body and behind its head" (
  index: LevelIndex,
  seed: u32,
) {
  player.watch_mashed(index, seed, played => {
    seen = Sight.of(scene.backward(played))
    expect_pieces(seen, played)
    for spot in shown_pieces(seen, played) { expect not is_on_head(spot, seen) }
    fallen = fallen_pieces(played)
    for hair in seen.fur() { expect not fallen.has(hair) or is_on_head(hair, seen) }
  })
}

fn shown_pieces(seen: Sight, played: Round) -> Set<Spot> {
  Set.of(seen.glazed(played.level.vase).keys() + seen.spots_of([lost_gray]))
}

// The lost pieces that have had a second to reach the floor.
fn fallen_pieces(played: Round) -> Set<Spot> {
  var spots = Set<Spot>()
  for outcome in played.outcomes {
    if outcome.lost is some(piece) and outcome.age >= 30 {
      pixels = played.pixels(piece, outcome.pose)
      drop = room.floor_y + 1 - (pixels.map(pixel => pixel.y).max() else panic("it has no cells"))
      spots.extend(pixels.map(pixel => Spot { x: pixel.x, y: pixel.y + drop }))
    }
  }

  spots
}

// With no color, pieces are whole. The cat lacks just its eyes, and its body's edge against them.
fn expect_cat_apart(take shown: Picture, played: Round) {
  seen = Sight.of(shown)
  shown.remove_color()
  solid = Set.of(Sight.of(shown).blocks())

  // An outline is only solid where it crosses a lost piece.
  var pieces = shown_pieces(seen, played)
  pieces.extend(seen.spots_of([outline_blue]).filter(spot => solid.has(spot)))
  expect solid.has_all(pieces) and seen.eyes().count(eye => not solid.has(eye)) == 2
  for hair in seen.fur() {
    if is_on_head(hair, seen) {
      expect solid.has(hair)
    } else if hair.neighbors().any(next => pieces.has(next)) {
      expect not solid.has(hair)
    } else {
      expect solid.has(hair) or hair.neighbors().any(next => is_covered(next, seen))
    }
  }
}

test "with no color, the cat is apart from the pieces whatever it does" (
  index: LevelIndex,
  seed: u32,
) {
  player.watch_mashed(index, seed, played => expect_cat_apart(scene.backward(played), played))
}

test "with no color, the cat is apart from the vase that it pushes" {
  played = player.round_in_game(each(0..5), seed: 3)
  for ticks in 40..60 {
    expect_cat_apart(scene.forward(played, film.time_after(ticks)), played)
  }
}

test "the first card covers no piece, tag or part of the cat" (seed: u32) {
  game = player.ready_game(0, seed)
  (carded, bare) = (Sight.new(draw(game, 1)), Sight.of(scene.backward(game.round)))
  expect carded.rows != bare.rows
  expect carded.glazed(:jug) == bare.glazed(:jug) and carded.tags() == bare.tags()
  expect carded.fur() == bare.fur() and carded.eyes() == bare.eyes()
}

test "with no color, a course that crosses a lost piece cuts no line through it" {
  player.watch_mashed(4, 3, played => expect_solid_pieces(played))
}

test "with no color, every piece is solid whatever the cat does" (index: LevelIndex, seed: u32) {
  player.watch_mashed(index, seed, played => expect_solid_pieces(played))
}

fn expect_solid_pieces(played: Round) {
  var shown = scene.backward(played)
  seen = Sight.of(shown)
  shown.remove_color()
  solid = Set.of(Sight.of(shown).blocks())
  for spot in expected_pieces(played).keys() + fallen_pieces(played).keys() {
    expect solid.has(spot) or is_hidden(spot, seen)
  }
}

test "a run's score cards leave each vase in sight, and its last screen has just that night's" {
  var game = player.nine_lives(24), rounds = List<Round>()
  for pace in [Pace.steady, :steady, :steady, :steady, :steady, :idle, :idle, :idle] {
    game.rewind_at(pace)
    rounds.push(game.round)
    game.go_on()
    expect_on_shelf(game)
  }

  game.go_on()
  last = draw(game, 1)
  for index, played in rounds[5..] {
    expect Sight.new(last).glazed(played.level.vase) == expected_vase(played, 16 * index)
    expect_colorless_vase(game, played, 16 * index)
  }

  expect last.text().count("%") == 3 and last.text().contains("You lost.")
}

test "on any night, the pieces and the cat show whatever it does" (
  night: Night,
  index: LevelIndex,
  seed: u32,
) {
  player.watch_mashed(index, seed, night, played => {
    expect_pieces(Sight.of(scene.backward(played)), played)
    expect_cat_apart(scene.backward(played), played)
  })
}

test "each of a run's cards is shown at any scale" {
  scale = each(1..7)
  var game = player.nine_lives(24)
  expect draw(game, scale).text().contains("NINE LIVES")
  for _ in 0..3 { player.sit_through(edit game) }
  for text in ["21 × night 1 = 21 points", "You made 79 points."] {
    game.go_on()
    expect draw(game, scale).text().contains(text)
  }
}

// Goes on to the rewind, and plays only its first few breaks.
fn Game.mend_only(edit self, break_count: Size) {
  player.start_rewind(edit self)
  while @round.outcomes.size < break_count { player.step(edit self) }
  while @phase is :rewinding { @tick() }
}

test "a run's last screen shows a retried vase as its latest try left it, for better or worse" {
  (first_joins, second_joins) = each((0, 3), (0, 1), (1, 0))
  var game = player.nine_lives(24)
  player.mend(edit game)
  game.mend_only(first_joins)
  first_percent = expected_percent(game.round)
  if each(true, false) { game.go_on() }
  game.retry()
  game.mend_only(second_joins)
  played = game.round
  expect game.level_index == 1 and expected_percent(played) != first_percent
  while game.phase is not :tally {
    if game.phase is :rewinding { game.tick() } else { game.go_on() }
  }

  expect Sight.new(draw(game, 1)).glazed(:amphora) == expected_vase(played, 16)
  expect_colorless_vase(game, played, 16)
}
