// A player with a person's limits. It's given nothing but the screen, acts on that a quarter of a
// second late, and presses at most five keys a second. Don't let it look at a Round.
import extra/tui { Frame }
import ../cat { Side }
import ../room
import ../round { Move }
import ./sight { Sight, Spot, Tag }
import ../vase { Vase }

// A tick is 33 ms.
const ticks_per_key = 6
const reaction_ticks = 8

// What practice teaches, in pixels: how far each move goes, and where a pat is sure to land.
const dart_length = 6
const turn_length = 1
const pat_length = 4
const farthest_pat = 10
const farthest_stretch = 15
const highest_pat_y = 29
const tallest_piece = 20
const head_length = 6
const longest_overrun = 5

// The cat is high in the air for this many keys after a leap.
const keys_per_leap = 3

// It knows the vase's colors, and remembers its own keys. The latest of those is too new to show in
// the oldest of `glimpses`, which are the screens that it has yet to act on.
pub type Human {
  design: Vase,
  ticks: Size = 0,
  glimpses: Deque<Sight> = Deque(),
  latest: Move? = none,
  belief: Belief,
}

// A careful player times its leaps better, as a person would in a retry.
pub fn Human.new(design: Vase, is_careful: Bool = false) -> Human {
  Human { design, belief: Belief { is_careful } }
}

// Call this once before each tick. It only asks for the screen when it's going to look.
pub fn Human.next_move(edit self, screen: fn() -> Frame) -> Move? {
  now = @ticks
  @ticks += 1
  if now % ticks_per_key == 0 { @glimpses.push_back(Sight.new(screen())) }
  if now < reaction_ticks or (now - reaction_ticks) % ticks_per_key != 0 { return none }

  seen = @glimpses.pop_front() else panic("each key has its glimpse")
  @belief.take_in(seen, @design)
  if @latest is some(move) { @belief.allow_for(move) }
  @latest = @belief.best_move()
  @latest
}

// How the player thinks that things stand.
type Belief {
  is_careful: Bool,
  cat_x: Int = 0,
  facing: Side = :right,
  keys_in_air: Size = 0,
  is_landing: Bool = false,
  tags: List<Tag> = [],
  // These are as they were seen, before the latest pat.
  seen_tags: List<Tag> = [],
  glaze: List<Spot> = [],
  earlier_glaze: List<Spot> = [],
}

fn Belief.take_in(edit self, seen: Sight, design: Vase) {
  // With its head at a wall, the cat runs on for a little, so the player goes by its own keys
  // there.
  shown_x = seen.cat_x(@facing)
  is_at_wall = not 0 < shown_x + head_length * @facing.sign < room.width - 1
  overrun = if is_at_wall {
    ((@cat_x - shown_x) * @facing.sign).clamp(0, longest_overrun)
  } else {
    0
  }

  @cat_x = shown_x + overrun * @facing.sign
  @seen_tags = seen.tags()
  @tags = @seen_tags
  @earlier_glaze = replace(edit @glaze, seen.glazed(design).keys())
  @is_landing = false
}

fn Belief.allow_for(edit self, move: Move) {
  @is_landing = @keys_in_air == 1
  @keys_in_air = max(0, @keys_in_air - 1)
  match move {
    :dart(side) => {
      @cat_x += side.sign * if side == @facing { dart_length } else { turn_length }
      @facing = side
    }
    :pat => if @tag_to_pat() is some(index) {
      @tags[index].pats -= @facing.sign
      @tags[index].at.x += @facing.sign * pat_length
    }
    :leap => @keys_in_air = keys_per_leap
  }
}

fn Belief.tag_to_pat(self) -> Size? {
  // A leap is soon over, so it's worth stretching for the near edge of a piece.
  reach = if @is_careful and @keys_in_air > 0 { farthest_stretch } else { farthest_pat }
  @tags.find_where(tag => {
    tag.pats * @facing.sign > 0 and 0 <= (tag.at.x - @cat_x) * @facing.sign <= reach
  })
}

// The cat may be hiding a low piece, so a leap also takes the sight of a high one.
fn Belief.is_overhead(self, tag: Tag) -> Bool {
  bottom_under(tag, @glaze) is some(bottom) and bottom < highest_pat_y
}

// Allows for a piece's rise or fall, unless it's in reach and the cat's head hides its bottom.
fn Belief.will_be_overhead(self, tag: Tag) -> Bool {
  bottom = bottom_under(tag, @glaze) else return false
  is_by_head = 2 <= (tag.at.x - @cat_x) * @facing.sign <= head_length
  if is_by_head and tag.text.starts_with("[") and bottom >= highest_pat_y { return false }
  fall = bottom - (bottom_under(tag, @earlier_glaze) else bottom)
  bottom + fall < highest_pat_y
}

// Glaze that's far below a tag is another piece's.
fn bottom_under(tag: Tag, glaze: [Spot]) -> Int? {
  below =
    glaze.filter(spot => (spot.x - tag.at.x).abs() <= 1 and 0 < spot.y - tag.at.y <= tallest_piece)
  below.map(spot => spot.y).max()
}

// Goes for the nearest piece of the most urgent break, and pats others on the way.
fn Belief.best_move(self) -> Move? {
  if @tag_to_pat() is some(index) {
    is_high = if @is_careful {
      @will_be_overhead(@seen_tags[index])
    } else {
      @is_overhead(@tags[index])
    }

    if @keys_in_air > 0 or not is_high { return :pat }

    // The cat can't leap again until it has landed.
    return if @is_careful and @is_landing { none } else { :leap }
  }

  strays = @tags.filter(tag => tag.pats != 0)
  goal = strays.min_by(tag => (tag.letter, (tag.at.x - @cat_x).abs())) else return @stay_close()
  (push, back): (Side, Side) = if goal.pats > 0 { (:right, :left) } else { (:left, :right) }

  // Turning around takes a step, so it goes a little past the piece first.
  ahead = (goal.at.x - @cat_x) * push.sign
  :dart(if ahead <= turn_length { back } else { push })
}

// Waits between the next two pieces to join, since what they make will need patting.
fn Belief.stay_close(self) -> Move? {
  letter = try @tags.map(tag => tag.letter).min()
  gap = @tags.filter(tag => tag.letter == letter).sum(tag => tag.at.x) / 2 - @cat_x
  if gap.abs() <= dart_length {
    none
  } else {
    :dart(if gap > 0 { :right } else { :left })
  }
}
