// The accident played forward at full speed. A round opens and closes with this.
import ./accident { Accident }
import ./breaks { Piece, parent, whole_vase }
import ./course
import ./repair { Repair }
import ./shape { Pixel }

const ticks_per_beat = 20.0

// The vase stands on its shelf for a while first, so that its holes can be seen.
pub const start_time = -course.fall_beats - 2.5

// Returns the accident's time in beats.
pub fn time_after(ticks: Size) -> F64 { start_time + F64(ticks) / ticks_per_beat }

// Returns where the vase's cells are, leaving out the holes.
pub fn pixels_at(accident: Accident, mending: Repair, time: F64) -> List<Pixel> {
  var pixels = List<Pixel>()
  for piece, outline in accident.shapes {
    if exists_at(piece, accident.break_count, time) {
      pixels.append(outline.placed(accident.courses[piece].pose_at(time)))
    }
  }

  pixels.filter(pixel => not mending.is_hole(pixel.cell))
}

fn exists_at(piece: Piece, break_count: Size, time: F64) -> Bool {
  is_made = piece == whole_vase or time >= F64(parent(piece))
  is_made and (piece >= break_count or time < F64(piece))
}
