import ./helpers/player
import ./helpers/sight { Sight }
import ./level { LevelIndex }

test "all through a round, every loose piece's tag can be read" {
  index: LevelIndex = each(0, 4)
  var round = player.lone_round(index, seed: u32(each(0..3)))
  while not round.is_over() {
    screen = backward(round).to_frame(1).text()
    tags = round.loose_pieces().filter(piece => piece != whole_vase).map(piece => {
      tag_text(badge(parent(piece), round.level.break_count).0, round.drift(piece))
    })

    for text in tags {
      expect screen.count(text) >= tags.count(other => other == text)
    }

    // This is slow enough to miss some breaks.
    player.step(edit round, ticks_per_key: 15)
  }
}

test "a piece with holes has its tag over what's left of it" {
  var round = player.lone_round(3, seed: 12)
  while not round.repair.is_loose(1) { round.tick() }
  pixels = round.pixels(1, round.pose(1))
  expect Sight.of(backward(round)).tags().any(label => {
    label.letter == 'E' and pixels.any(pixel => pixel.x == label.at.x)
  })
}

test "the closing film differs from the opening one only if something was missed" {
  does_play = each(true, false)
  var round = player.lone_round(1, seed: 1)
  time = each(film.start_time, -0.1, 1.5)
  opening = forward(round, time)
  if does_play { player.play_to_end(edit round) }
  while not round.is_over() { round.tick() }
  expect (forward(round, time) == opening) == does_play
}
