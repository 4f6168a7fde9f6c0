// Tags can be read, and their marks say what Space would do. round.tests checks the marks in
// generated rounds, and picture.tests checks tags in a crowd.
import ./helpers/screen { Screen }
import ./helpers/sight { Sight }

test "a tag's marks say whether Space would help its piece, also in a pause or with no color" {
  var screen = Screen { ..Screen.ready(0, seed: 3), has_color: each(true, false) }
  expect screen.tags() == "B> [A>>] <<A"
  for middle in ["[A>]", "!A✓!", "!<A!"] {
    screen.press(" ")
    screen.wait(6)
    expect screen.tags() == "B> {middle} <<A"
    screen.press("p")
    expect screen.game.phase is :paused and screen.tags() == "B> {middle} <<A"
  }
}

test "Space changes the marked tag, and none if none is marked" {
  (seed, before, after) = each((7, "B> A>> <<A", "B> A>> <<A"), (2, "A> !<A! <<B", "A> !<<A! <<B"))
  var screen = Screen.ready(0, u32(seed))
  expect screen.tags() == before
  screen.press(" ")
  expect screen.tags() == after
}

test "at the top of a leap, no tag on the floor is marked" {
  var screen = Screen.ready(0, seed: 3)
  screen.press("w")
  screen.wait(13)
  expect screen.tags() == "B> A>> <<A"
  screen.press(" ")
  expect screen.tags() == "B> A>> <<A"
}

test "all eight tags of the last vase can be read, and no two touch" {
  var screen = Screen.ready(4, seed: 3)
  expect screen.tags() == "C>> B>> D> [A>>>] <<C <B <D <A"
  tags = Sight.new(screen.frame()).tags()
  for tag in tags {
    expect tags.all(other => other == tag or other.is_apart_from(tag))
  }
}
