// Puts a target's points in patches of 16 that lie close together, as seen from one place. The
// order only affects speed: a tight patch is near fewer boxes.
import masks
import ./geometry { Point, Window }
import ./rows { Range, Row, lanes, larger, offset, smaller }

// A Point, in the width that vectors use.
pub data Spot { x: i32, y: i32, z: i32 }

pub fn Spot.new(point: Point) -> Spot { Spot { x: i32(point.x), y: i32(point.y), z: i32(point.z) } }

pub fn Spot.point(self) -> Point { Point { x: @x, y: @y, z: @z } }

// The lanes that aren't `used` repeat another, so that bounds on all of them are still tight.
pub data Patch { x: [i32; lanes], y: [i32; lanes], z: [i32; lanes], used: u16 }

pub fn Patch.new(points: [Point]) -> Patch {
  require 1 <= points.size <= lanes

  var patch = Patch { x: [0; lanes], y: [0; lanes], z: [0; lanes], used: 0 }
  for k in 0..lanes { patch.put(k, Spot(points[min(k, points.size - 1)])) }
  patch.used = u16((1 << points.size) - 1)
  patch
}

inline fn Patch.put(edit self, k: masks.Lane16, spot: Spot) {
  (@x[k], @y[k], @z[k]) = (spot.x, spot.y, spot.z)
}

inline fn Patch.spot(self, k: masks.Lane16) -> Spot { Spot { x: @x[k], y: @y[k], z: @z[k] } }

pub fn Patch.point(self, k: Int) -> Point { Point { x: @x[k], y: @y[k], z: @z[k] } }

// Returns a mask of the points that are in front of the window's wall, exactly.
pub simd fn Patch.faced_by(self, window: Window) -> u16 {
  claim every k in 0..lanes {
    if @point(k) returns point {
      (((result >> k) & 1) == 1) == (((@used >> k) & 1) == 1 and window.faces(point))
    }
  }

  eye = Spot(window.eye())
  (east, north) = (i32(window.facing.east), i32(window.facing.north))
  var ahead = [0; lanes]
  for k in 0..lanes {
    ahead[k] = Int(@x[k] -% eye.x) * east + Int(@y[k] -% eye.y) * north
  }

  @used & masks.bitmask_x16(k => ahead[k] > 0)
}

// A target's points, in patches that are fairly tight from anywhere.
pub type Cloud {
  pub readonly patches: List<Patch>,
  size: Size,
  middle: Spot,
  pub readonly lowest: i32,
}

pub fn Cloud.new(points: [Point]) -> Cloud {
  require points.size > 0

  middle = Point {
    x: points.sum(point => Int(point.x)) / points.size,
    y: points.sum(point => Int(point.y)) / points.size,
    z: 0,
  }

  var gathered = copy points
  gather_neighbors(edit gathered)
  Cloud {
    patches: gathered.chunks(lanes).map(few => Patch(few)),
    size: points.size,
    middle: Spot(middle),
    lowest: lowest_height(points),
  }
}

fn lowest_height(points: [Point]) -> i32 {
  require points.size > 0

  claim never panics
  claim every point in points { result <= point.z }  // A beam relies on this.

  var lowest = points[0].z
  for point in points { lowest = min(lowest, point.z) }
  i32(lowest)
}

// Orders the points by halving them along their longest side.
fn gather_neighbors(edit points: [Point]) {
  if points.size <= lanes { return }

  (x, y, z) = (extent(points, 0), extent(points, 1), extent(points, 2))
  longest = if x >= max(y, z) { 0 } else if y >= z { 1 } else { 2 }
  points.sort_by_int(point => coordinate(point, longest))
  middle = (points.size / 2).round_up(lanes)
  gather_neighbors(edit points[..middle])
  gather_neighbors(edit points[middle..])
}

fn coordinate(point: Point, axis: Int) -> Int { [point.x, point.y, point.z][axis] }

fn extent(points: [Point], axis: Int) -> Int {
  var low = coordinate(points[0], axis), high = low
  for point in points {
    (low, high) = (min(low, coordinate(point, axis)), max(high, coordinate(point, axis)))
  }

  high - low
}

// A cloud's points in order of bearing. If the cloud looks tall, they're in columns, and go up one
// column and down the next. The other lists are scratch space.
pub type Arrangement {
  pub readonly patches: List<Patch> = [],
  turns: List<Row> = [],
  slopes: List<Row> = [],
  cells: List<[u32; lanes]> = [],
  places: List<u32> = [],
}

pub fn Arrangement.new() -> Arrangement { Arrangement {} }

// A little more than the width, so that it can be divided by.
fn padded_width(range: Range) -> F32 { range.high - range.low + 1e-9 }

// A box has two sides and one top, so a patch crosses the fewest edges if it's twice as tall as
// it's wide.
const tallness: F32 = 2.0

pub fn Arrangement.arrange(edit self, cloud: Cloud, viewer: Spot) {
  count = cloud.patches.size
  @turns.truncate(count)
  @turns.grow_to(count, [0.0; lanes])
  @slopes.grow_to(count, [0.0; lanes])
  @cells.grow_to(count, [0; lanes])
  (turns, slopes) = project(cloud, viewer, edit @turns, edit @slopes[..count])

  // There's about one cell for each point.
  wanted = (F32(count) * tallness * padded_width(turns) / padded_width(slopes)).sqrt()
  columns = if 2.0 * wanted > F32(count) { cloud.size } else { wanted.to_int_clamped(1, count) }
  levels = cloud.size / columns
  find_cells(@turns, turns, columns, @slopes[..count], slopes, levels, edit @cells[..count])

  @places.clear()
  @places.grow_to(columns * levels, 0)
  @patches.truncate(count)
  @patches.grow_to(count, cloud.patches[0])
  sort_by_cell(cloud, @cells[..count], edit @places, edit @patches)
}

// A point's turn grows with its bearing, from -2 straight behind the viewer's line to the cloud's
// middle, through 0 on that line, to 2.
simd fn project(
  cloud: Cloud,
  viewer: Spot,
  edit turns: [Row],
  edit slopes: [Row],
) -> (Range, Range) {
  require turns.size == cloud.patches.size, slopes.size == cloud.patches.size

  (to_east, to_north) = (offset(cloud.middle.x, viewer.x) + 0.5, offset(cloud.middle.y, viewer.y))
  length = (to_east * to_east + to_north * to_north).sqrt()
  (sine, cosine) = (to_east / length, to_north / length)
  var low_turn = [F32(2); lanes], high_turn = [F32(-2); lanes]
  var low_slope = [F32(1e30); lanes], high_slope = [F32(-1e30); lanes]
  for at, patch in cloud.patches {
    var turn = [F32(0); lanes], slope = [F32(0); lanes]
    for k in 0..lanes {
      (east, north) = (offset(patch.x[k], viewer.x), offset(patch.y[k], viewer.y))
      (ahead, right) = (east * sine + north * cosine, east * cosine - north * sine)
      scale = 1.0 / (ahead.abs() + right.abs() + 1.0)
      turn[k] = if ahead < 0.0 { F32(2).copysign(right) - right * scale } else { right * scale }
      slope[k] = offset(patch.z[k], viewer.z) * scale
      (low_turn[k], high_turn[k]) = (smaller(low_turn[k], turn[k]), larger(high_turn[k], turn[k]))
      low_slope[k] = smaller(low_slope[k], slope[k])
      high_slope[k] = larger(high_slope[k], slope[k])
    }

    turns[at] = turn
    slopes[at] = slope
  }

  (Range.over(low_turn, high_turn), Range.over(low_slope, high_slope))
}

simd fn find_cells(
  turns: [Row],
  across: Range,
  columns: Int,
  slopes: [Row],
  up: Range,
  levels: Int,
  edit cells: [[u32; lanes]],
) {
  require turns.size == cells.size, slopes.size == cells.size

  (column_scale, level_scale) =
    (F32(columns) / padded_width(across), F32(levels) / padded_width(up))
  (last_column, last_level) = (F32(columns - 1), F32(levels - 1))
  for at, edit cell in cells {
    for k in 0..lanes {
      column = smaller((turns[at][k] - across.low) * column_scale, last_column).floor()
      level = smaller((slopes[at][k] - up.low) * level_scale, last_level).floor()
      is_even = (column * 0.5).floor() * 2.0 == column
      place = column * F32(levels) + (if is_even { level } else { last_level - level })
      cell[k] = u32(place.to_int_clamped(0, 1 << 30))
    }
  }
}

// A counting sort. `places` starts with a zero for each cell.
fn sort_by_cell(cloud: Cloud, cells: [[u32; lanes]], edit places: [u32], edit sorted: [Patch]) {
  require cells.size == cloud.patches.size, sorted.size == cells.size

  (whole, rest) = (cloud.size / lanes, cloud.size % lanes)
  for at in 0..whole {
    for k in 0..lanes { places[cells[at][k]] += 1 }
  }

  for k in 0..rest { places[cells[whole][k]] += 1 }
  var total: u32 = 0
  for edit place in places { (place, total) = (total, total + place) }
  for at, patch in cloud.patches {
    sorted[at].used = patch.used
    for k in 0..(if at < whole { lanes } else { rest }) {
      edit place = places[cells[at][k]]
      sorted[place / lanes].put(place % lanes, patch.spot(k))
      place += 1
    }
  }

  if rest > 0 {
    for k in rest..lanes { sorted[whole].put(k, sorted[whole].spot(rest - 1)) }
  }
}
