// The path that a piece really took. Time is measured in *beats*, where one beat is the time
// between two breaks, and the vase hits the floor at 0.
import vectors { vec2 }
import ./room
import ./shape { Pose, Shape }

// In pixels per beat squared. A hop that takes one beat is an eighth of this high.
const gravity = 136.0

const vase_x = 24.0
pub const fall_beats = 0.8

// A piece flies freely from each contact to the next.
type Contact { time: F64, pose: Pose }

pub type Course { contacts: List<Contact> } where contacts.size >= 1

// How a piece flies from a break. Each hop takes `decay` times as long as the one before it.
pub data Throw { beats: F64, hops: Size, decay: F64, to_x: F64, spin: F64 }

// The vase's fall from the shelf to the middle of the room.
pub fn Course.fall(vase: Shape, spin: F64) -> Course {
  Course {
    contacts: [
      Contact { time: -fall_beats, pose: vase.standing(vase_x, room.shelf_y, 0.0) },
      Contact { time: 0.0, pose: vase.standing(F64(room.width / 2), room.floor_y, spin) },
    ],
  }
}

pub fn Course.bounce(piece: Shape, from: Pose, start_time: F64, throw: Throw) -> Course {
  var contacts: List<Contact> = [Contact { time: start_time, pose: from }]
  for hop in 1..=throw.hops {
    // Each bounce slows the piece, so most of the way is covered in the first hops.
    traveled = share_done(hop, throw.hops, throw.decay * throw.decay)
    x = from.at.x + (throw.to_x - from.at.x) * traveled
    contacts.push(Contact {
      time: start_time + throw.beats * share_done(hop, throw.hops, throw.decay),
      pose: piece.standing(x, room.floor_y, from.angle + throw.spin * traveled),
    })
  }

  Course { contacts }
}

// Returns the share of a geometric series that its first `done` terms make up.
fn share_done(done: Size, terms: Size, ratio: F64) -> F64 {
  (1.0 - ratio.pow(F64(done))) / (1.0 - ratio.pow(F64(terms)))
}

pub fn Course.start(self) -> Pose { @contacts[0].pose }
pub fn Course.end(self) -> Pose { @contacts[@contacts.size - 1].pose }

// Before its course begins, and after it ends, a piece stays still.
pub fn Course.pose_at(self, time: F64) -> Pose {
  next = @contacts.find_where(contact => contact.time > time) else return @end()
  if next == 0 { return @start() }

  (from, to) = (@contacts[next - 1], @contacts[next])
  progress = (time - from.time) / (to.time - from.time)
  lift = gravity / 2.0 * (time - from.time) * (to.time - time)
  Pose {
    at: from.pose.at.mix(to.pose.at, progress) - vec2(0.0, lift),
    angle: from.pose.angle + (to.pose.angle - from.pose.angle) * progress,
  }
}
