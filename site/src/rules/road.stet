// The hill at the size that the band sees it. A longer band gets a longer road.
import ./hill { Hill }
import ./message { max_racks }
import ./point { Point, slate_height }

// The distance from one rack to the next.
pub const slot_width = 116

pub const longest_road = 4 * max_racks * slot_width

// `scale` is how many of the road's units make one of the slate's.
pub type Road { pub readonly hill: Hill, pub readonly summit: Int, pub readonly scale: F64 }
  claim 0 < @summit <= longest_road

pub fn Road.new(hill: Hill, rack_count: Size) -> Road {
  proved require rack_count <= max_racks

  summit = 4 * max(rack_count, 7) * slot_width
  Road { hill, summit, scale: F64(summit) / hill.summit_x() }
}

pub fn Road.x_at(self, percent: Int) -> Int { @summit * percent / 100 }

pub fn Road.y_at(self, x: F64) -> F64 { (slate_height - @hill.height_at(x / @scale)) * @scale }

// The rise over the run between a rack's wheels.
pub fn Road.rise_at(self, x: F64) -> F64 { @mean_rise(x, 36.0) }

// How far a rack leans back. This follows the road only loosely, or the tops of neighboring letters
// would knock together in a dip.
pub fn Road.lean_at(self, x: F64) -> F64 { 0.45 * @mean_rise(x, 450.0) }

fn Road.mean_rise(self, x: F64, reach: F64) -> F64 {
  (@y_at(x - reach) - @y_at(x + reach)) / (2.0 * reach)
}

// A point that's `out` from the band's lane toward the viewer, or above it if that's negative.
// Lanes are measured the way that racks lean, so a rack pulls out straight between its neighbors.
pub fn Road.point(self, x: F64, out: F64) -> Point {
  Point { x: x + @lean_at(x) * out, y: @y_at(x) + out }
}
