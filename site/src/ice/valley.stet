// The parts of the map that never move, in meters. The ice comes out from under the snow shelf at
// the top, and goes under the rubble of the moraine at the bottom.
import ./point { Point }

pub const width = 60.0
pub const height = 60.0
pub const middle = width / 2.0
pub const shelf_edge = 8.0
pub const moraine_edge = 50.0

pub const high_camp = Point(middle, 4.2)
pub const ladder_store = Point(35.0, 54.0)
pub const trailhead = Point(middle, 63.0)
pub const waiting_ground = Point(29.0, 53.6)
