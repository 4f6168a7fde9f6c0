// In a rewind, the screen shows things as the round has them.
import ./breaks { Piece, halves, parent, whole_vase }
import ./cat { Cat }
import ./helpers/pieces { expect_pieces, lost_gray, outline_blue }
import ./helpers/player
import ./helpers/sight { Sight, Spot, Tag }
import ./level { LevelIndex }
import ./round { Round }

fn letter_of(broken: Piece, played: Round) -> Char {
  "ABCDEFG".char_list()[played.level.break_count - 1 - broken]
}

// Each piece has its tag straight above it, unless something is in the way, and the arrows lead
// back to its course.
fn expect_tags(seen: Sight, played: Round) {
  (tags, pieces) = (seen.tags(), played.loose_pieces().filter(piece => piece != whole_vase))
  expect tags.size == pieces.size
  for tag in tags {
    expect tag.has_room(tags.filter(other => other != tag), seen.eyes())
  }

  for piece in pieces {
    letter = letter_of(parent(piece), played)
    (at, slack) = tag_anchor(played, piece)
    expect tags.any(tag => {
      gap = at.x - F64(tag.at.x)
      nearer = Tag { ..tag, at: Spot { ..tag.at, x: tag.at.x + if gap > 0.0 { 1 } else { -1 } } }
      is_blocked = not nearer.has_room(tags.filter(other => other != tag), seen.eyes())
      leeway = if is_blocked { F64(tag.width()) } else { 0.0 }
      is_above = gap.abs() <= slack + leeway and F64(tag.at.y) < at.y
      is_above and tag.letter == letter and tag.pats == -played.drift(piece)
    })
  }
}

// A piece with holes goes by the pixels that it has left, each of which is rounded to the grid.
fn tag_anchor(played: Round, piece: Piece) -> (room.Point, F64) {
  pose = played.pose(piece)
  pixels = played.pixels(piece, pose)
  is_intact = pixels == played.accident.shapes[piece].placed(pose)
  if is_intact { (pose.at, 0.5) } else { (sight.middle_of(pixels), 2.0) }
}

// The cat is drawn where it is, unless its head would then be through the wall that it faces.
fn expect_cat(seen: Sight, guilty: Cat) {
  x = if guilty.facing is :right { min(guilty.x.round(), 73.0) } else { max(guilty.x.round(), 6.0) }
  expect F64(seen.cat_x(guilty.facing)) == x
  for hair in seen.fur() {
    expect -6.0 <= (F64(hair.x) - x) * F64(guilty.facing.sign) <= 10.0
  }

  for eye in seen.eyes() {
    expect [3.0, 5.0].has((F64(eye.x) - x) * F64(guilty.facing.sign))
    expect guilty.feet_y() - eye.y is 6 | 7
  }
}

// The dot hasn't passed a break that's still open, and has reached each one that was missed.
fn expect_timeline(line: [Char], played: Round) {
  fates = played.repair.fates
  for broken in 0..played.level.break_count {
    moment = 1 + (line.find(letter_of(broken, played)) else panic("a break has no letter"))
    (first, second) = halves(broken)
    is_missed = fates[first] is :lost or fates[second] is :lost
    expect line[moment]
      == if fates[broken] is :broken { ' ' } else if is_missed { '✗' } else { '✓' }

    dot = line.find('●') else continue  // It's behind a letter.
    if fates[broken] is :broken { expect dot > moment }
    if is_missed { expect dot < moment }
  }
}

// An outline is drawn only where one of the pieces should be.
fn expect_outlines(seen: Sight, played: Round) {
  on_course = played.loose_pieces().flat_map(piece => played.pixels(piece, played.true_pose(piece)))
  for spot in seen.spots_of([outline_blue]) {
    expect on_course.any(pixel => pixel.x == spot.x and pixel.y == spot.y)
  }
}

// A gray piece is drawn only where one was lost, or straight below that.
fn expect_lost_pieces(seen: Sight, played: Round) {
  var columns = Set<Int>()
  for outcome in played.outcomes {
    if outcome.lost is some(piece) {
      columns.extend(played.pixels(piece, outcome.pose).map(pixel => pixel.x))
    }
  }

  for spot in seen.spots_of([lost_gray]) { expect columns.has(spot.x) }
}

test "all through a round, the screen shows things as the round has them" {
  index: LevelIndex = each(0, 2, 4)
  ticks_per_key = each(6, 18)  // The second is slow enough to miss some breaks.
  var game = Game.new(3)
  for _ in 0..index { player.sit_through(edit game) }
  player.start_rewind(edit game)
  while game.phase is :rewinding {
    screen = draw(game, 1)
    expect_timeline(screen.text().lines()[1].char_list(), game.round)
    seen = Sight.new(screen)
    expect_pieces(seen, game.round)
    expect_outlines(seen, game.round)
    expect_lost_pieces(seen, game.round)
    expect_tags(seen, game.round)
    expect_cat(seen, game.round.cat)
    player.step(edit game, ticks_per_key)
  }
}

test "a stray piece has an outline, and only a missed one turns gray" {
  var game = Game.new(3)
  player.start_rewind(edit game)
  start = Sight.new(draw(game, 1))
  expect not start.spots_of([outline_blue]).is_empty() and start.spots_of([lost_gray]).is_empty()
  while game.round.outcomes.is_empty() { game.tick() }
  expect not Sight.new(draw(game, 1)).spots_of([lost_gray]).is_empty()
}
