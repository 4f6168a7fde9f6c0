import random
import ./helpers/player
import ./helpers/sight { Sight }
import ./level { LevelIndex }

test "all through a round, every loose piece's tag can be read" {
  index: LevelIndex = each(0, 4)
  var rng = random.new(each(0..3))
  var playing = Round.new(levels[index], edit rng)
  while not playing.is_over() {
    screen = backward(playing).to_frame(1).text()
    tags = playing.loose_pieces().filter(piece => piece != whole_vase).map(piece => {
      tag_text(badge(parent(piece), playing.level.break_count).0, playing.drift(piece))
    })

    for text in tags {
      expect screen.count(text) >= tags.count(other => other == text)
    }

    // This is slow enough to miss some breaks.
    if player.next_move(playing) is some(move) { playing.play(move) }
    for _ in 0..15 { playing.tick() }
  }
}

test "a piece with holes has its tag over what's left of it" {
  var rng = random.new(12)
  var playing = Round.new(levels[3], edit rng)
  while not playing.repair.is_loose(1) { playing.tick() }
  pixels = playing.pixels(1, playing.pose(1))
  expect Sight.of(backward(playing)).tags().any(label => {
    label.letter == 'E' and pixels.any(pixel => pixel.x == label.at.x)
  })
}

test "the closing film differs from the opening one only if something was missed" {
  does_play = each(true, false)
  var rng = random.new(1)
  var playing = Round.new(levels[1], edit rng)
  time = each(film.start_time, -0.1, 1.5)
  opening = forward(playing, time)
  while not playing.is_over() {
    if does_play and player.next_move(playing) is some(move) { playing.play(move) }
    playing.tick()
  }

  expect (forward(playing, time) == opening) == does_play
}

type Scale = Size where 1 <= it <= 3

test "whatever the cat does, all of both eyes shows" (index: LevelIndex, seed: u32, scale: Scale) {
  player.watch_mashed(index, seed, playing => {
    expect sight.eye_area(backward(playing).to_frame(scale)) == 2 * scale * scale
  })
}
