// The files give meters and degrees. Here they're checked, and become centimeters and directions.
import ./geometry { Cuboid, Direction }

pub const farthest_place = 10_000_000.0

pub type Place = F64
  where -farthest_place <= it <= farthest_place, "must be within 10,000,000 m of 0"

pub type Extent = F64 where 0.0 <= it <= 100_000.0, "must be from 0 to 100,000 m"
pub type Bearing = F64 where 0.0 <= it <= 360.0, "must be from 0 to 360 degrees"

pub fn centimeters(meters: F64) -> Int {
  (meters * 100.0).round().to_int() else panic("a length was checked as its row was read")
}

pub fn cuboid(
  x: Place,
  y: Place,
  width: Extent,
  depth: Extent,
  bearing: Bearing,
  base: Place,
  top: Place,
) -> Cuboid {
  Cuboid {
    x: centimeters(x),
    y: centimeters(y),
    width: centimeters(width),
    depth: centimeters(depth),
    bearing: Direction(bearing),
    base: centimeters(base),
    top: centimeters(top),
  }
}
