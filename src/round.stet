// One accident played backward, from shards lying still to a vase on its shelf.
import random { Rng }
import vectors { vec2 }
import ./accident { Accident }
import ./breaks { Piece, halves, mate, parent, whole_vase }
import ./cat { Cat, Side }
import ./course
import ./level { Level }
import ./referee { Standing }
import ./repair { Repair }
import ./room { Point }
import ./shape { Pixel, Pose, Shape, nearest }

const pat_pixels = 4
const pat_hop = 3.0

// Pieces stop further from a wall than the cat does, so that it can always get behind them.
const wall_gap = 5.0

// The share of the way that a sliding piece covers in each tick.
const slide_rate = 0.25

// How much faster time runs when there's nothing left to pat.
const hurry_factor = 3

// Fewer than one deal in ten is passed over, so only a bug could use these up.
const max_deals = 100

// How far a piece is from its course. `drift` is in pats, and is negative to the left. `offset` is
// in pixels, and follows the drift smoothly. A piece that's patted hops at the next tick.
type Stray { drift: Int, offset: Point, will_hop: Bool = false }

fn Stray.tick(edit self) {
  if @will_hop { @offset.y -= pat_hop }
  @will_hop = false
  @offset = @offset.mix(drift_offset(@drift), slide_rate)
}

fn drift_offset(drift: Int) -> Point { vec2(F64(drift * pat_pixels), 0.0) }

// How a break was settled. `pose` is where the pieces joined, or where the lost one was, and `age`
// counts the ticks since then.
pub data Outcome { broken: Piece, lost: Piece?, pose: Pose, age: Size = 0 }

pub type Round {
  pub readonly level: Level,
  pub readonly accident: Accident,
  pub readonly repair: Repair,
  pub readonly cat: Cat,
  pub readonly outcomes: List<Outcome> = [],
  // Whether a pat has hit a piece that it didn't help.
  pub readonly has_fumbled: Bool = false,
  // These have an item for each piece. Holes shift a piece's middle away from its pivot.
  strays: List<Stray>,
  middle_shifts: List<Point>,
  // The accident's time in ticks, which counts down.
  clock: Int,
}
  claim @repair.fates.size == 2 * @level.break_count + 1 and @strays.size == @repair.fates.size
  claim @repair.shards == @accident.shards
  // A piece is only ever lost if it's off course, and never before its moment.
  claim every piece in 1..@repair.fates.size {
    if @repair.fates[piece] is :lost {
      @strays[piece].drift != 0 and @clock <= (piece - 1) / 2 * @level.beat_ticks
    }
  }
  // Only a pat can put a piece on course, or knock it off.
  claim every method except [play, pat] { have_same_drifts(old @strays, @strays) }
  claim every method except [play, pat] { @has_fumbled == old @has_fumbled }
  // This can't be claimed of every Round, since a break is overdue just before it's judged.
  claim every pub method {
    if (old self).is_up_to_date() { @is_up_to_date() }
  }
  // What's settled stays settled, so a piece that has missed its moment never joins.
  claim every method { keeps_what_is_settled(old @repair, @repair) }

// What the clock reads at the moment of a break.
spec fn Round.moment(self, broken: Int) -> Int { broken * @level.beat_ticks }

// No break is still open once its moment has come.
pub spec fn Round.is_up_to_date(self) -> Bool {
  every piece, fate in @repair.fates {
    if fate is :broken { @clock > @moment(piece) }
  }
}

spec fn keeps_what_is_settled(before: Repair, after: Repair) -> Bool {
  after.fates.size == before.fates.size and every piece, fate in before.fates {
    if fate is :merged | :lost { after.fates[piece] == fate }
  }
}

spec fn have_same_drifts(before: [Stray], after: [Stray]) -> Bool {
  after.size == before.size and every piece, was in before { after[piece].drift == was.drift }
}

spec fn Round.is_open(self, broken: Int) -> Bool {
  @repair.fates[2 * broken + 1] is :loose and @repair.fates[2 * broken + 2] is :loose
}

spec fn Round.is_mended(self, broken: Int) -> Bool {
  @repair.fates[2 * broken + 1] is :merged and @repair.fates[2 * broken + 2] is :merged
}

// Passes over the rare accident in which two pieces would meet with no help.
pub fn Round.new(level: Level, edit rng: Rng) -> Round {
  claim result.is_up_to_date()

  for _ in 0..max_deals {
    dealt = Round.deal(level, edit rng)
    if not dealt.has_free_join() { return dealt }
  }

  panic("nearly every accident needs the cat")
}

// Returns whether any two pieces would join if the cat did nothing.
fn Round.has_free_join(self) -> Bool {
  var idle = copy self
  while not idle.is_over() { idle.tick() }
  idle.outcomes.any(outcome => outcome.lost is none)
}

fn Round.deal(level: Level, edit rng: Rng) -> Round {
  claim result.is_up_to_date()

  accident = Accident.new(level.vase, level.break_count, edit rng)

  // Mates are nudged away from each other, so they seldom meet without help.
  strays = List.filled_by(accident.shapes.size, piece => {
    drift = if piece == whole_vase {
      0
    } else {
      accident.outward(piece) * rng.between(1, level.max_nudge)
    }

    Stray { drift, offset: drift_offset(drift) }
  })

  clock = nearest(accident.end_time() * F64(level.beat_ticks))
  if clock <= level.break_count * level.beat_ticks { panic("shards take over a beat to settle") }

  Round {
    level,
    repair: Repair.new(accident.shards, level.break_count),
    cat: Cat.new(F64(room.width / 2)),
    middle_shifts: List.filled(strays.size, vec2(0.0, 0.0)),
    strays,
    clock,
    accident,
  }
}

// The accident's time in beats.
pub fn Round.time(self) -> F64 { F64(@clock) / F64(@level.beat_ticks) }

pub fn Round.is_over(self) -> Bool { @time() <= -course.fall_beats }

pub fn Round.drift(self, piece: Piece) -> Int { @strays[piece].drift }

// The pieces whose moment comes soonest are last.
pub fn Round.loose_pieces(self) -> List<Piece> {
  List.filled_by(@strays.size, piece => Piece(piece)).filter(piece => @repair.is_loose(piece))
}

pub fn Round.is_hurrying(self) -> Bool { @loose_pieces().all(piece => @drift(piece) == 0) }

// Where a piece would be if it were on course.
pub fn Round.true_pose(self, piece: Piece) -> Pose { @accident.courses[piece].pose_at(@time()) }

pub fn Round.pose(self, piece: Piece) -> Pose {
  on_course = @true_pose(piece)
  at = on_course.at + @strays[piece].offset
  (left, right) = @walls(piece)
  Pose { ..on_course, at: vec2(at.x.clamp(left, right), at.y) }
}

// Returns how far a piece's pivot can go each way.
fn Round.walls(self, piece: Piece) -> (F64, F64) {
  on_course = @true_pose(piece)
  shift = @middle(piece, on_course).x - on_course.at.x
  (wall_gap - shift, F64(room.width) - wall_gap - shift)
}

// Returns the middle of the cells that a piece has now, which is where the player sees it.
pub fn Round.middle(self, piece: Piece, pose: Pose) -> Point {
  pose.point_at(@middle_shifts[piece])
}

// Returns the cells that a piece has now, which leaves out its holes.
pub fn Round.pixels(self, piece: Piece, pose: Pose) -> List<Pixel> {
  @accident.shapes[piece].placed(pose).filter(pixel => @repair.owners[pixel.cell] == piece)
}

pub type Move = dart(Side) | leap | pat

pub fn Round.play(edit self, move: Move) {
  // A move takes no time, and settles nothing by itself.
  claim @clock == old @clock and identical(@repair, old @repair)
  claim if move is not :pat { have_same_drifts(old @strays, @strays) }

  // A pat changes only the piece that it hits, and always counts if it's toward that one's course.
  claim every piece, was in old @strays {
    if (old self).target() != piece { @strays[piece].drift == was.drift }
  }

  claim if move is :pat and (old self).target() is some(hit) {
    (was, sign) = ((old @strays)[hit].drift, (old @cat).facing.sign)
    if was * sign < 0 { @strays[hit].drift == was + sign }
  }

  // It leaves that piece needing one pat fewer exactly when the screen is told that it would help.
  claim if move is :pat and (old self).target() is some(hit) {
    (old self).would_help(hit) == (@strays[hit].drift.abs() == (old @strays)[hit].drift.abs() - 1)
  }

  // A fumble is a pat that hits a piece without helping it, and it's never forgotten.
  claim @has_fumbled
    == (old @has_fumbled
      or (move is :pat and (old self).target() is some(hit) and not (old self).would_help(hit)))

  // Pieces move only in a tick, where they're judged, so no screen shows a touch that's overlooked.
  claim identical(@accident, old @accident)
  claim every piece, was in old @strays { identical(@strays[piece].offset, was.offset) }

  match move {
    :dart(side) => @cat.dart(side)
    :leap => @cat.leap()
    :pat => @pat()
  }
}

// Swipes, and sends one piece in reach a step in the direction that the cat is facing.
fn Round.pat(edit self) {
  claim every piece, was in old @strays {
    @strays[piece].drift == was.drift or @strays[piece].drift == was.drift + @cat.facing.sign
  }

  hit = @target()
  @cat.swipe()
  piece = hit else return
  sign = @cat.facing.sign
  if not @would_help(piece) { @has_fumbled = true }

  // A wall stops the piece, so pats that go nowhere don't have to be undone later.
  next_x = @true_pose(piece).at.x + drift_offset(@drift(piece) + sign).x
  (left, right) = @walls(piece)
  if @would_help(piece) or left <= next_x <= right { @strays[piece].drift += sign }

  @strays[piece].will_hop = true
}

// Returns the piece that a pat would hit. In a crowd, that's the one that the player most likely
// means: one that it would help, and then the nearest.
pub fn Round.target(self) -> Piece? {
  // A pat hits only what's under the paw, and never misses all of that, on course or not.
  claim if result is some(hit) { @is_under_paw(hit) }
  claim if result is none {
    every piece in 0..@strays.size { not @is_under_paw(piece) }
  }

  in_reach = @loose_pieces().filter(piece => piece != whole_vase and @is_in_reach(piece))
  in_reach.min_by(piece => {
    (not @would_help(piece), (@middle(piece, @pose(piece)).x - @cat.paw_x()).abs())
  })
}

spec fn Round.is_under_paw(self, piece: Piece) -> Bool {
  piece != whole_vase and @repair.fates[piece] is :loose and @is_in_reach(piece)
}

fn Round.is_in_reach(self, piece: Piece) -> Bool {
  // A hole can't be patted.
  claim result == any pixel in @accident.shapes[piece].placed(@pose(piece)) {
    @repair.owners[pixel.cell] == piece and @cat.can_reach(pixel.x, pixel.y)
  }

  @pixels(piece, @pose(piece)).any(pixel => @cat.can_reach(pixel.x, pixel.y))
}

// Returns whether a pat from the cat would bring a piece nearer its course.
pub fn Round.would_help(self, piece: Piece) -> Bool { @drift(piece) * @cat.facing.sign < 0 }

pub fn Round.tick(edit self) {
  // Time runs backward until the round is over, and never at more than three times the speed.
  claim old @clock - 3 <= @clock <= old @clock
  claim @clock < old @clock or @is_over()

  @cat.tick()
  for edit outcome in @outcomes { outcome.age += 1 }
  for piece in @loose_pieces() { @strays[piece].tick() }

  steps = if @is_hurrying() { hurry_factor } else { 1 }
  for step in 0..steps {
    invariant @clock == old @clock - step

    if @is_over() { return }
    @step_back()
    if not @is_hurrying() { return }
  }
}

fn Round.step_back(edit self) {
  claim @clock == old @clock - 1
  claim if (old self).is_up_to_date() { @is_up_to_date() }

  @clock -= 1
  for broken in reverse 0..@level.break_count {
    invariant if (old self).is_up_to_date() {
      every piece in broken..@repair.fates.size {
        if @repair.fates[piece] is :broken { @clock > @moment(piece) }
      }
    }

    @judge(broken)
  }
}

fn Round.judge(edit self, broken: Piece) {
  require broken < @level.break_count

  // Two loose mates join just if they touch, or if their moment finds them with the same drift.
  claim if (old self).is_open(broken) {
    (a, b) = halves(broken)
    are_level = @clock <= @moment(broken) and @strays[a].drift == @strays[b].drift
    @is_mended(broken) == ((old self).are_touching(a, b) or are_level)
  }

  (first, second) = halves(broken)
  if not (@repair.is_loose(first) and @repair.is_loose(second)) { return }

  standing = Standing {
    are_touching: @are_touching(first, second),
    is_due: @clock <= broken * @level.beat_ticks,
    first_drift: @drift(first),
    second_drift: @drift(second),
  }

  match referee.verdict(standing) {
    :wait => {}
    :join => @join(first, second)
    :lose_first => @lose(first)
    :lose_second => @lose(second)
  }
}

// This goes by the pixels that are drawn, so that pieces join just when they're seen to meet.
fn Round.are_touching(self, a: Piece, b: Piece) -> Bool {
  (pose_a, pose_b) = (@pose(a), @pose(b))

  // Most pairs are far apart, and turning their pixels would be most of a tick's work.
  reach = @accident.shapes[a].radius + @accident.shapes[b].radius + 1.0
  if (pose_a.at - pose_b.at).length() > reach { return false }
  shape.are_in_contact(@pixels(a, pose_a), @pixels(b, pose_b))
}

fn Round.join(edit self, a: Piece, b: Piece) {
  require whole_vase < a < @strays.size and b < @strays.size
  proved require @are_touching(a, b)
    or (@clock <= @moment(parent(a)) and @strays[a].drift == @strays[b].drift)

  middle = shape.average(@pixels(a, @pose(a)) + @pixels(b, @pose(b)))
  if not @repair.join(a, b) { panic("two loose halves of one break can always be joined") }
  @bring_into_play(parent(a), middle)
  @outcomes.push(Outcome { broken: parent(a), lost: none, pose: @pose(parent(a)) })
}

fn Round.lose(edit self, missed: Piece) {
  require whole_vase < missed < @strays.size
  proved require @strays[missed].drift != 0 and @clock <= @moment(parent(missed))

  middle = shape.average(@pixels(mate(missed), @pose(mate(missed))))
  @repair.lose(missed)
  @outcomes.push(Outcome { broken: parent(missed), lost: missed, pose: @pose(missed) })
  @bring_into_play(parent(missed), middle)
}

// A new piece appears where its cells were, and slides from there to where its own nudge puts it.
fn Round.bring_into_play(edit self, piece: Piece, middle: Point) {
  pivot = @accident.shapes[piece].pivot
  @middle_shifts[piece] = Shape.new(@pixels(piece, Pose { at: pivot })).pivot - pivot
  @strays[piece].offset = middle - @middle(piece, @true_pose(piece))
}
