// After its rewind, a vase is shown with holes for just the shards that its latest try missed.
import ./breaks { is_within, whole_vase }
import ./game { Game }
import ./helpers/player
import ./helpers/sight { Sight, Spot }
import ./level { levels }
import ./room
import ./round { Round }
import ./screens { draw }
import ./vase { Rgb }

// The steady player mends every break, the slow one some, and the idle one none.
table Pace | ticks_per_key: Size {
  steady   | 6
  slow     | 18
  idle     | 10_000
}

// Goes on to the rewind, and plays it until the closing film starts.
fn Game.rewind_at(edit self, pace: Pace) {
  player.mend(edit self, pace.ticks_per_key, late_ticks: pace.ticks_per_key - 1)
}

// Goes on to the rewind, and plays only its first few breaks.
fn Game.mend_only(edit self, break_count: Size) {
  player.start_rewind(edit self)
  while @round.outcomes.size < break_count { player.step(edit self) }
  while @phase is :rewinding { @tick() }
}

// This goes by the misses that the player was told of, and doesn't ask the Repair.
fn was_missed(played: Round, cell: Size) -> Bool {
  played.outcomes.any(outcome => {
    outcome.lost is some(piece) and is_within(played.accident.shards[cell], piece)
  })
}

// The upright vase on a shelf, without its missed shards. Its drawing starts at `left`.
fn expected_vase(played: Round, left: Int) -> Map<Spot, Rgb> {
  var pixels = Map<Spot, Rgb>()
  for cell, place in played.level.vase.cells() {
    if was_missed(played, cell) { continue }
    pixels[Spot { x: left + place.x, y: room.shelf_y - 16 + place.y }] = place.color
  }

  pixels
}

fn expected_percent(played: Round) -> Int {
  100 * expected_vase(played, 0).size / played.level.vase.cells().size
}

fn expect_on_shelf(game: Game) {
  left = 24 - (game.round.accident.shapes[whole_vase].pivot.x.to_int() else panic("no pivot"))
  seen = Sight.new(draw(game, 1)).glazed(game.round.level.vase)
  expect seen == expected_vase(game.round, left)
  expect_colorless_vase(game, game.round, left)
}

fn expect_colorless_vase(game: Game, played: Round, left: Int) {
  blocks = Sight.new(draw(game, 1, has_color: false)).blocks()
  on_shelf = blocks.filter(spot => left <= spot.x < left + vase.width and spot.y < room.shelf_y)
  expect Set.of(on_shelf) == Set.of(expected_vase(played, left).keys())
}

test "the closing film, the score and the tally show a hole for just the missed shards" {
  paces: [Pace; 5] = each(
    [:idle, :steady, :slow, :steady, :slow],
    [:slow, :idle, :steady, :slow, :idle],
    [:steady, :slow, :idle, :idle, :steady],
  )

  var game = Game.new(each(1, 2)), rounds = List<Round>()
  for pace in paces {
    game.rewind_at(pace)
    rounds.push(game.round)
    expect_on_shelf(game)
    game.go_on()
    expect_on_shelf(game)
    expect draw(game, 1).text().contains("saved {expected_percent(game.round)}% of")
    game.go_on()
  }

  tally = draw(game, 1)
  seen = Sight.new(tally)
  for index, played in rounds {
    expect seen.glazed(played.level.vase) == expected_vase(played, 16 * index)
    expect_colorless_vase(game, played, 16 * index)
  }

  percents = rounds.map(played => expected_percent(played))
  expect tally.text().words().filter(word => word.ends_with("%")).join(" ")
    == percents.map(percent => "{percent}%").join(" ")
  expect tally.text().contains("{percents.count(percent => percent == 100)} of 5 vases whole")
}

test "a retry replaces the vase's holes, for better or worse" {
  (first_try, second_try) = each((Pace.idle, Pace.steady), (Pace.steady, Pace.idle))
  var game = Game.new(1)
  game.rewind_at(first_try)
  game.go_on()
  game.retry()
  game.rewind_at(second_try)
  played = game.round
  expect (expected_percent(played) == 100) == (second_try is :steady)
  for _ in 1..levels.size { game.rewind_at(:idle) }
  while game.phase is not :tally { game.go_on() }
  expect Sight.new(draw(game, 1)).glazed(:jug) == expected_vase(played, 0)
}

test "a run's score cards leave each vase in sight, and its last screen has just that night's" {
  var game = player.nine_lives(24), rounds = List<Round>()
  for pace in [Pace.steady, :steady, :steady, :steady, :steady, :idle, :idle, :idle] {
    game.rewind_at(pace)
    rounds.push(game.round)
    game.go_on()
    expect_on_shelf(game)
  }

  game.go_on()
  last = draw(game, 1)
  for index, played in rounds[5..] {
    expect Sight.new(last).glazed(played.level.vase) == expected_vase(played, 16 * index)
    expect_colorless_vase(game, played, 16 * index)
  }

  expect last.text().count("%") == 3 and last.text().contains("You lost.")
}

test "a run's last screen shows a retried vase as its latest try left it, for better or worse" {
  (first_joins, second_joins) = each((0, 3), (0, 1), (1, 0))
  var game = player.nine_lives(24)
  player.mend(edit game)
  game.mend_only(first_joins)
  first_percent = expected_percent(game.round)
  if each(true, false) { game.go_on() }
  game.retry()
  game.mend_only(second_joins)
  played = game.round
  expect game.level_index == 1 and expected_percent(played) != first_percent
  while game.phase is not :tally {
    if game.phase is :rewinding { game.tick() } else { game.go_on() }
  }

  expect Sight.new(draw(game, 1)).glazed(:amphora) == expected_vase(played, 16)
  expect_colorless_vase(game, played, 16)
}
