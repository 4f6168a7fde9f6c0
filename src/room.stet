// The room's measurements, in pixels. The origin is at the top left, and y runs down.
import vectors { Vec2 }

pub type Point = Vec2<F64>

pub const width = 80
pub const height = 42

// Whatever stands on the floor or the shelf has its lowest pixel just above these.
pub const floor_y = 39
pub const shelf_y = 19

pub const shelf_left = 2
pub const shelf_right = 28
