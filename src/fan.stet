// Rules out boxes that are nowhere near a set of sight lines, before any line is tested.
//
// A Fan is a rough bound on lines, and a Column is one on a box. They may meet when no line touches
// the box, but never the other way round.
import masks
import ./bundle { Bundle, lanes, larger, smaller }
import ./geometry { Cuboid, Direction, Point, unit }

// An upright cylinder around a box, with no bottom. It's placed relative to an eye.
pub data Column { east: F32, north: F32, top: F32, radius: F32 }

// The columns of 64 boxes.
pub type ColumnGroup {
  x: [i32; lanes],
  y: [i32; lanes],
  top: [i32; lanes],
  radius: [F32; lanes],
  used: u64,
}

pub fn ColumnGroup.new(shapes: [Cuboid]) -> ColumnGroup {
  require shapes.size <= lanes

  var group = ColumnGroup {
    x: [0; lanes],
    y: [0; lanes],
    top: [0; lanes],
    radius: [0.0; lanes],
    used: 0,
  }

  for k, shape in shapes {
    (group.x[k], group.y[k], group.top[k]) = (i32(shape.x), i32(shape.y), i32(shape.top))
    group.radius[k] = F32(shape.width).hypot(F32(shape.depth)) / 2.0
    group.used |= u64(1) << k
  }

  group
}

pub inline fn ColumnGroup.column(self, k: Int, eye: Point) -> Column {
  // These can't wrap, since the difference of two coordinates fits.
  Column {
    east: F32(@x[k] -% i32(eye.x)),
    north: F32(@y[k] -% i32(eye.y)),
    top: F32(@top[k] -% i32(eye.z)),
    radius: @radius[k],
  }
}

// The limits of some lines in front of a wall. A line's turn grows with its angle, from -1 along
// the wall to the left, through 0 straight ahead, to 1 along the wall to the right.
data Spread {
  least_turn: F32,
  most_turn: F32,
  reach: F32,  // the longest line, on the map
  slope: F32,  // the least that any line climbs, for its length on the map
}

const no_lines = Spread { least_turn: 1.0, most_turn: -1.0, reach: 0.0, slope: 1e30 }

fn Spread.joined(self, other: Spread) -> Spread {
  Spread {
    least_turn: smaller(@least_turn, other.least_turn),
    most_turn: larger(@most_turn, other.most_turn),
    reach: larger(@reach, other.reach),
    slope: smaller(@slope, other.slope),
  }
}

// A vector of length 1 on the map.
data Heading { east: F32, north: F32 }

fn Heading.new(direction: Direction) -> Heading {
  Heading { east: F32(direction.east) / F32(unit), north: F32(direction.north) / F32(unit) }
}

fn Heading.turned(self, turn: F32) -> Heading {
  ahead = 1.0 - turn.abs()
  scale = 1.0 / (ahead * ahead + turn * turn).sqrt()
  Heading {
    east: (ahead * @east + turn * @north) * scale,
    north: (ahead * @north - turn * @east) * scale,
  }
}

// Folds a row's upper half onto its lower half until one lane is left.
inline fn fold(row: [F32; lanes], join: fn(F32, F32) -> F32) -> F32 {
  var of16 = [F32(0); 16], of8 = [F32(0); 8], of4 = [F32(0); 4]
  for k in 0..16 {
    of16[k] = join(join(row[k], row[k + 16]), join(row[k + 32], row[k + 48]))
  }

  for k in 0..8 { of8[k] = join(of16[k], of16[k + 8]) }
  for k in 0..4 { of4[k] = join(of8[k], of8[k + 4]) }
  join(join(of4[0], of4[1]), join(of4[2], of4[3]))
}

simd fn Spread.new(lines: Bundle, front: Heading) -> Spread {
  var least = [F32(0); lanes]
  var most = [F32(0); lanes]
  var reach = [F32(0); lanes]
  var slope = [F32(0); lanes]
  for k in 0..lanes {
    (east, north) = (lines.east[k], lines.north[k])
    ahead = east * front.east + north * front.north
    right = east * front.north - north * front.east
    turn = right / (right.abs() + ahead.abs())
    level = (east * east + north * north).sqrt()
    (line_reach, line_slope) = (level * lines.length[k], lines.up[k] / level)

    counts = ((lines.facing >> k) & 1) != 0
    least[k] = if counts { turn } else { no_lines.least_turn }
    most[k] = if counts { turn } else { no_lines.most_turn }
    reach[k] = if counts { line_reach } else { no_lines.reach }
    slope[k] = if counts { line_slope } else { no_lines.slope }
  }

  Spread {
    least_turn: fold(least, (a, b) => smaller(a, b)),
    most_turn: fold(most, (a, b) => larger(a, b)),
    reach: fold(reach, (a, b) => larger(a, b)),
    slope: fold(slope, (a, b) => smaller(a, b)),
  }
}

// On the map, the lines lie between `left` and `right`.
data Fan { left: Heading, right: Heading, reach: F32, slope: F32 }

fn Fan.new(spread: Spread, front: Heading) -> Fan {
  Fan {
    left: front.turned(spread.least_turn),
    right: front.turned(spread.most_turn),
    reach: spread.reach,
    slope: spread.slope,
  }
}

// A column is widened by this share of its distance and radius. All of the rounding here, and in a
// Direction's length, comes to less than a twentieth of that.
const rounding_allowance: F32 = 0.0001

inline fn Fan.may_meet(self, column: Column, front: Heading) -> Bool {
  (east, north) = (column.east, column.north)
  distance = (east * east + north * north).sqrt()
  radius = column.radius + (distance + column.radius) * rounding_allowance
  past_left = north * @left.east - east * @left.north
  past_right = east * @right.north - north * @right.east
  behind = -(east * front.east + north * front.north)
  outside = larger(larger(past_left, past_right), larger(behind, distance - @reach))
  lowest = @slope * distance - @slope.abs() * radius
  (outside <= radius) & (lowest <= column.top)
}

pub const fans_in_group = 16

// The fans of 16 bundles, with a row for each of a Fan's numbers.
type FanGroup { rows: [[F32; fans_in_group]; 6], used: u16 }

fn FanGroup.put(edit self, k: Int, fan: Fan) {
  numbers = [fan.left.east, fan.left.north, fan.right.east, fan.right.north, fan.reach, fan.slope]
  for row in 0..6 { @rows[row][k] = numbers[row] }
  @used |= u16(1) << k
}

inline fn FanGroup.fan(self, k: Int) -> Fan {
  Fan {
    left: Heading { east: @rows[0][k], north: @rows[1][k] },
    right: Heading { east: @rows[2][k], north: @rows[3][k] },
    reach: @rows[4][k],
    slope: @rows[5][k],
  }
}

// A fan around all of a window's lines to a target, and one around each bundle of them.
pub type Fans { eye: Point, front: Heading, whole: Fan, groups: List<FanGroup> }

pub fn Fans.new(eye: Point, facing: Direction, bundles: [Bundle]) -> Fans {
  front = Heading(facing)
  empty = FanGroup { rows: [[0.0; fans_in_group]; 6], used: 0 }
  var whole = no_lines, groups = List.filled(bundles.size.ceil_div(fans_in_group), empty)
  for at, lines in bundles {
    if lines.facing == 0 { continue }
    spread = Spread(lines, front)
    whole = whole.joined(spread)
    groups[at / fans_in_group].put(at % fans_in_group, Fan(spread, front))
  }

  Fans { eye, front, whole: Fan(whole, front), groups }
}

// Returns a mask for each group, of the boxes that some line may touch.
pub simd fn Fans.boxes_near(self, boxes: [ColumnGroup]) -> List<u64> {
  var near = List.filled(boxes.size, u64(0))
  (eye, front, whole) = (@eye, @front, @whole)
  for at, group in boxes {
    near[at] = group.used & masks.bitmask_x64(k => whole.may_meet(group.column(k, eye), front))
  }

  near
}

// Calls `visit` with the place of each bundle that may touch the column's box.
pub inline fn Fans.each_bundle_near(self, column: Column, visit: fn(Int)) {
  for at, group in @groups {
    var near = u64(group.near(column, @front))
    while near != 0 {
      visit(at * fans_in_group + masks.first_set_bit(near))
      near = masks.clear_first_set_bit(near)
    }
  }
}

simd fn FanGroup.near(self, column: Column, front: Heading) -> u16 {
  @used & masks.bitmask_x16(k => @fan(k).may_meet(column, front))
}
