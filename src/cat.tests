fn Cat.wait(edit self, ticks: Size) {
  for _ in 0..ticks { @tick() }
}

test "a dart ends by itself, and turning around is a smaller step" {
  var cat = Cat.new(40.0)
  cat.dart(:right)
  cat.wait(30)
  expect cat.x == 46.0 and not cat.is_darting()
  cat.dart(:left)
  cat.wait(30)
  expect cat.x == 44.5 and cat.facing is :left
}

test "the walls stop the cat" {
  (side, stop) = each((Side.left, 2.0), (Side.right, 78.0))
  var cat = Cat.new(40.0)
  for _ in 0..100 {
    cat.dart(side)
    cat.tick()
  }

  expect cat.x == stop
}

test "the paw reaches ahead and not behind" {
  cat = Cat.new(40.0)
  expect cat.can_reach(51, room.floor_y - 1) and not cat.can_reach(52, room.floor_y - 1)
  expect cat.can_reach(39, room.floor_y - 1) and not cat.can_reach(38, room.floor_y - 1)
}

test "all through a leap, the paw reaches a square of 13 pixels that rises with the cat" {
  var cat = Cat.new(40.0)
  cat.leap()
  cat.wait(each(0..=leap_ticks))
  for x in 0..room.width {
    for y in 0..room.height {
      expect cat.can_reach(x, y) == (39 <= x <= 51 and -1 <= cat.feet_y() - y <= 11)
    }
  }
}

test "a leap reaches high, and can't be repeated in the air" {
  var cat = Cat.new(40.0)
  expect not cat.can_reach(45, 12)
  cat.leap()
  cat.wait(leap_ticks / 2)
  expect cat.can_reach(45, 12)
  cat.leap()
  cat.wait(leap_ticks / 2)
  expect cat.feet_y() == room.floor_y
}
