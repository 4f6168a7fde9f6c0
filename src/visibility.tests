// The cat's eyes and the pieces stay in sight, with color or without.
import ./film
import ./helpers/pieces {
  expect_pieces, expected_pieces, is_covered, is_hidden, is_on_head, lost_gray, outline_blue,
}
import ./helpers/player
import ./helpers/screen { Screen }
import ./helpers/sight { Sight, Spot }
import ./level { LevelIndex, Night }
import ./picture { Picture }
import ./room
import ./round { Round }
import ./scene
import ./screens { draw }

type Scale = Size where 1 <= it <= 3

fn Screen.run_watching_eyes(edit self, key: Str) {
  for _ in 0..60 {
    @press(key)
    @wait(1)
    expect Sight.new(@frame()).eyes().size == 2
  }
}

fn shown_pieces(seen: Sight, played: Round) -> Set<Spot> {
  Set.of(seen.glazed(played.level.vase).keys() + seen.spots_of([lost_gray]))
}

// The lost pieces that have had a second to reach the floor.
fn fallen_pieces(played: Round) -> Set<Spot> {
  var spots = Set<Spot>()
  for outcome in played.outcomes {
    if outcome.lost is some(piece) and outcome.age >= 30 {
      pixels = played.pixels(piece, outcome.pose)
      drop = room.floor_y + 1 - (pixels.map(pixel => pixel.y).max() else panic("it has no cells"))
      spots.extend(pixels.map(pixel => Spot { x: pixel.x, y: pixel.y + drop }))
    }
  }

  spots
}

// With no color, pieces are whole. The cat lacks just its eyes, and its body's edge against them.
fn expect_cat_apart(take shown: Picture, played: Round) {
  seen = Sight.of(shown)
  shown.remove_color()
  solid = Set.of(Sight.of(shown).blocks())

  // An outline is only solid where it crosses a lost piece.
  var pieces = shown_pieces(seen, played)
  pieces.extend(seen.spots_of([outline_blue]).filter(spot => solid.has(spot)))
  expect solid.has_all(pieces) and seen.eyes().count(eye => not solid.has(eye)) == 2
  for hair in seen.fur() {
    if is_on_head(hair, seen) {
      expect solid.has(hair)
    } else if hair.neighbors().any(next => pieces.has(next)) {
      expect not solid.has(hair)
    } else {
      expect solid.has(hair) or hair.neighbors().any(next => is_covered(next, seen))
    }
  }
}

fn expect_solid_pieces(played: Round) {
  var shown = scene.backward(played)
  seen = Sight.of(shown)
  shown.remove_color()
  solid = Set.of(Sight.of(shown).blocks())
  for spot in expected_pieces(played).keys() + fallen_pieces(played).keys() {
    expect solid.has(spot) or is_hidden(spot, seen)
  }
}

test "both eyes show all the way to each wall, and the cat gets behind a piece there" {
  var screen = Screen.ready(0, seed: 3)
  screen.run_watching_eyes("d")
  screen.press("a")
  screen.wait(6)
  expect screen.tags() == "B> A>> [<<A]"
  screen.press(" ")
  expect screen.tags() == "B> A>> [<A]"
  screen.run_watching_eyes("a")
  expect screen.game.round.cat.x == 2.0
}

test "no tag hides an eye at the start of the last vase" {
  var screen = Screen.ready(4, seed: 3)
  expect Sight.new(screen.frame()).eyes().size == 2
}

test "whatever the cat does, all of both eyes shows" (index: LevelIndex, seed: u32, scale: Scale) {
  player.watch_mashed(index, seed, round => {
    expect sight.eye_area(scene.backward(round).to_frame(scale)) == 2 * scale * scale
  })
}

test "a shard that starts where the cat is shows in front of its body" {
  game = player.ready_game(2, seed: 3)
  seen = Sight.new(draw(game, 1))
  glazed = seen.glazed(:bottle)
  for pixel in game.round.pixels(5, game.round.pose(5)) {
    spot = Spot { x: pixel.x, y: pixel.y }
    expect glazed.has(spot) != is_on_head(spot, seen)
  }
}

test "whatever the cat does, pieces show in front of its body and behind its head" (
  index: LevelIndex,
  seed: u32,
) {
  player.watch_mashed(index, seed, played => {
    seen = Sight.of(scene.backward(played))
    expect_pieces(seen, played)
    for spot in shown_pieces(seen, played) { expect not is_on_head(spot, seen) }
    fallen = fallen_pieces(played)
    for hair in seen.fur() { expect not fallen.has(hair) or is_on_head(hair, seen) }
  })
}

test "on any night, the pieces and the cat show whatever it does" (
  night: Night,
  index: LevelIndex,
  seed: u32,
) {
  player.watch_mashed(index, seed, night, played => {
    expect_pieces(Sight.of(scene.backward(played)), played)
    expect_cat_apart(scene.backward(played), played)
  })
}

test "the first card covers no piece, tag or part of the cat" (seed: u32) {
  game = player.ready_game(0, seed)
  (carded, bare) = (Sight.new(draw(game, 1)), Sight.of(scene.backward(game.round)))
  expect carded.rows != bare.rows
  expect carded.glazed(:jug) == bare.glazed(:jug) and carded.tags() == bare.tags()
  expect carded.fur() == bare.fur() and carded.eyes() == bare.eyes()
}

test "with no color, the cat has blank eyes, and an edge against the shard that it stands on" {
  game = player.ready_game(0, seed: 3)
  seen = Sight.new(draw(game, 1))
  solid = Sight.new(draw(game, 1, has_color: false)).blocks()
  shards = seen.glazed(:jug)
  for spot, _ in shards { expect solid.has(spot) }
  for hair in seen.fur() {
    is_edge = not is_on_head(hair, seen) and hair.neighbors().any(next => shards.has(next))
    expect solid.has(hair) != is_edge
  }

  expect seen.eyes().count(eye => not solid.has(eye)) == 2
}

test "with no color, each eye has solid head on both sides, even against a shard" {
  game = player.ready_game(0, seed: 3)
  solid = Sight.new(draw(game, 1, has_color: false)).blocks()
  eye = Sight.new(draw(game, 1)).eyes()[each(0, 1)]
  expect not solid.has(eye) and eye.neighbors().all(next => solid.has(next))
}

test "with no color, the cat is apart from the pieces whatever it does" (
  index: LevelIndex,
  seed: u32,
) {
  player.watch_mashed(index, seed, played => expect_cat_apart(scene.backward(played), played))
}

test "with no color, the cat is apart from the vase that it pushes" {
  played = player.round_in_game(each(0..5), seed: 3)
  for ticks in 40..60 {
    expect_cat_apart(scene.forward(played, film.time_after(ticks)), played)
  }
}

test "with no color, a course that crosses a lost piece cuts no line through it" {
  player.watch_mashed(4, 3, played => expect_solid_pieces(played))
}

test "with no color, every piece is solid whatever the cat does" (index: LevelIndex, seed: u32) {
  player.watch_mashed(index, seed, played => expect_solid_pieces(played))
}
