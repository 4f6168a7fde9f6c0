type BreakCount = Size where 1 <= it <= 7

fn accident_of(design: Vase, break_count: Size, seed: u32) -> Accident {
  var rng = random.new(seed)
  Accident.new(design, break_count, edit rng)
}

fn Accident.pixels_at(self, piece: Piece, time: F64) -> List<Pixel> {
  @shapes[piece].placed(@courses[piece].pose_at(time))
}

fn Accident.bottom_at(self, piece: Piece, time: F64) -> Int? {
  @pixels_at(piece, time).map(pixel => pixel.y + 1).max()
}

test "the vase starts on the shelf, and pieces break and come to rest on the floor" (
  design: Vase,
  break_count: BreakCount,
  seed: u32,
) {
  accident = accident_of(design, break_count, seed)
  expect accident.bottom_at(whole_vase, -course.fall_beats) == room.shelf_y
  for piece in 0..piece_count(break_count) {
    time = if piece < break_count { F64(piece) } else { accident.end_time() }
    expect accident.courses[piece].pose_at(time) == accident.courses[piece].end()
    expect accident.bottom_at(piece, time) == room.floor_y
  }
}

test "at a break, the halves hold just the broken piece's cells, where those were" (
  design: Vase,
  break_count: BreakCount,
  seed: u32,
) {
  accident = accident_of(design, break_count, seed)
  for piece in 0..break_count {
    (first, second) = halves(piece)
    before = accident.pixels_at(piece, F64(piece))
    after = (
      accident.pixels_at(first, F64(piece)) + accident.pixels_at(second, F64(piece))
    ).sorted_by(pixel => pixel.cell)
    expect after.map(pixel => pixel.cell) == before.map(pixel => pixel.cell)

    // Each piece is rounded to the grid by itself, once for its place and once for each shear.
    for at, was in before {
      expect (after[at].x - was.x).abs() <= 3 and (after[at].y - was.y).abs() <= 3
    }
  }
}

test "no piece leaves the room" (design: Vase, break_count: BreakCount, seed: u32) {
  for path in accident_of(design, break_count, seed).courses {
    for tenths in -10..100 {
      at = path.pose_at(F64(tenths) / 10.0).at
      expect 0.0 < at.x < F64(room.width) and 0.0 < at.y < F64(room.floor_y)
    }
  }
}
