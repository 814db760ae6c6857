// Bounds the lines from a crowd to some points, so that most boxes are settled without testing a
// line. A beam may meet a box that no line touches, but never the other way round.
//
// Places are measured from the crowd's origin, which no point is below: ahead along the beam, to
// its right, and up. A place on a line is a mix of its eye and its point. If the point's part of
// the mix is `run` ahead, and the eye's share is `weight`, then the place is
//
//     run * (the point's turn) + weight * (how far right the eye is)   to the right, and
//     run * (the point's slope) + weight * (how far up the eye is)     up.
//
// Where a line is beside a box, `run` and `weight` are in narrow ranges.
import masks
import ./crowd { Bank, Stand, bank_size }
import ./patches { Patch }
import ./rows { Range, Row, lanes, larger, least, most, offset, smaller }
import ./shadow { Boxes, Solid }

pub type Beam {
  sine: F32,
  cosine: F32,
  ahead: Range,
  turn: Range,   // how far right a point is, for how far ahead
  slope: Range,  // and how far up

  // If some points aren't well ahead of the eyes, the beam is a plain corridor of this width. Then
  // its turns, slopes and `per_ahead` are 0, and it never claims that a box hides anything.
  corridor: Range,
  is_corridor: Bool,
  per_ahead: Range,  // the reciprocals of `ahead`
}

// Every bound is widened by this share of the lengths that went into it. All of the rounding here,
// and in a Direction's length, comes to less than a third of that.
const rounding_allowance: F32 = 0.00001

// Past this turn, rounding could move a point far along the beam.
const widest_turn: F32 = 1000.0

pub inline fn Beam.new(patches: [Patch], stand: Stand) -> Beam {
  require patches.size > 0

  (origin, middle) = (stand.origin, patches[patches.size / 2])
  k_middle = if patches.size == 1 { lanes / 2 } else { 0 }
  to_east = offset(middle.x[k_middle], origin.x) + 0.5  // The half keeps the length above 0.
  to_north = offset(middle.y[k_middle], origin.y)
  per_length = 1.0 / (to_east * to_east + to_north * to_north).sqrt()
  (sine, cosine) = (to_east * per_length, to_north * per_length)

  // These have a row each for how far ahead and right the points are, their turns and their slopes.
  var lows = [[F32(1e30); lanes]; 4], highs = [[F32(-1e30); lanes]; 4]
  for patch in patches {
    var measures = [[F32(0); lanes]; 4]
    for k in 0..lanes {
      (east, north) = (offset(patch.x[k], origin.x), offset(patch.y[k], origin.y))
      measures[0][k] = east.mul_add(sine, north * cosine)
      measures[1][k] = east.mul_add(cosine, -north * sine)
      scale = 1.0 / larger(measures[0][k], 1.0)
      measures[2][k] = measures[1][k] * scale
      measures[3][k] = offset(patch.z[k], origin.z) * scale
    }

    for row in 0..4 {
      for k in 0..lanes { lows[row][k] = smaller(lows[row][k], measures[row][k]) }
      for k in 0..lanes { highs[row][k] = larger(highs[row][k], measures[row][k]) }
    }
  }

  (ahead, turn) = (Range.over(lows[0], highs[0]), Range.over(lows[2], highs[2]))
  zero = Range { low: 0.0, high: 0.0 }
  if ahead.low > 1.01 * stand.radius and larger(-turn.low, turn.high) < widest_turn {
    slope = Range.over(lows[3], highs[3])
    per_ahead = Range { low: 1.0 / ahead.high, high: 1.0 / ahead.low }
    return Beam { sine, cosine, ahead, turn, slope, corridor: zero, is_corridor: false, per_ahead }
  }

  right = Range.over(lows[1], highs[1])
  corridor = Range { low: smaller(right.low, 0.0), high: larger(right.high, 0.0) }
  Beam {
    sine,
    cosine,
    ahead,
    turn: zero,
    slope: zero,
    corridor,
    is_corridor: true,
    per_ahead: zero,
  }
}

// Says whether the beam is narrow enough that few of a city's boxes are near it.
pub fn Beam.is_narrow(self) -> Bool { not @is_corridor and @turn.high - @turn.low < 0.6 }

// Returns masks of the windows that may face some of the points, and that surely face them all.
pub simd fn Beam.facing(self, bank: Bank, stand: Stand) -> (u64, u64) {
  size = larger(-@ahead.low, @ahead.high) * (1.0 + larger(-@turn.low, @turn.high))
    + (@corridor.high - @corridor.low + stand.radius)
  doubt = size * rounding_allowance
  var some_of: u64 = 0, all_of: u64 = 0
  bank.each_row(first => {
    var low = [F32(0); lanes], high = [F32(0); lanes]
    for k in 0..lanes {
      (sine, cosine) = (bank.sine[first + k], bank.cosine[first + k])
      (forward, right) = (sine * @sine + cosine * @cosine, sine * @cosine - cosine * @sine)
      wall = sine * bank.east[first + k] + cosine * bank.north[first + k]
      turned = Range.of(forward + right * @turn.low, forward + right * @turn.high)
      beside = Range.of(right * @corridor.low, right * @corridor.high)
      front = turned.times(@ahead)  // In a corridor, `turned` is one number, so any sign will do.
      (low[k], high[k]) = (front.low + beside.low - wall, front.high + beside.high - wall)
    }

    some_of |= u64(masks.bitmask_x16(k => high[k] >= -doubt)) << first
    all_of |= u64(masks.bitmask_x16(k => low[k] > doubt)) << first
  })

  (some_of & bank.used(), all_of & bank.used())
}

// What the lines do while they're beside a box or a disc.
data Passage {
  run: Range,
  weight: Range,
  side: Range,   // A line can only touch if its eye's part is this far right,
  top: F32,      // and at most this far up.
  cover: Range,  // These two are the same, for a line that surely touches.
  cover_top: F32,
  lowest: F32,  // No line is below this.
}

// The box's center is at `east` and `north`, and it reaches `length` ahead and `width` to the
// right.
inline fn Beam.pass(
  self,
  stand: Stand,
  east: F32,
  north: F32,
  length: F32,
  width: F32,
  top: F32,
) -> Passage {
  ahead = east.mul_add(@sine, north * @cosine)
  right = east.mul_add(@cosine, -north * @sine)
  doubt = (ahead.abs() + right.abs() + length + width + stand.radius) * rounding_allowance
  reach = length + doubt + stand.radius
  run = Range {
    low: larger(ahead - reach, smaller(@ahead.low, 0.0)),
    high: smaller(ahead + reach, larger(@ahead.high, 0.0)),
  }

  // A weight is never quite 0, so that it can be divided by. The doubts cover the difference.
  whole = if @is_corridor { F32(0) } else { 1.0 }
  weight = Range {
    low: larger((-run.high).mul_add(@per_ahead.high, whole), 1e-9),
    high: larger((-run.low).mul_add(@per_ahead.low, 1.0), 1e-9),
  }

  wedge = @turn.times(run)
  (rise, most_rise) = (@slope.low * run.low, @slope.high * run.high)
  height_doubt = (top.abs() + stand.height + most_rise) * rounding_allowance
  (left_side, right_side) = (right - width, right + width)
  Passage {
    run,
    weight,
    side: Range {
      low: left_side - doubt - (wedge.high + @corridor.high),
      high: right_side + doubt - (wedge.low + @corridor.low),
    },
    top: top + height_doubt - rise,
    cover: Range { low: left_side + doubt - wedge.low, high: right_side - doubt - wedge.high },
    cover_top: top - height_doubt - most_rise,
    lowest: rise - height_doubt + smaller(weight.low * stand.low, weight.high * stand.low),
  }
}

// This is negative if no eye of the crowd has a line that touches.
inline fn Passage.overlap(self, stand: Stand) -> F32 {
  beside = @weight.high.mul_add(stand.radius, smaller(-@side.low, @side.high))
  below = @top - smaller(@weight.low * stand.low, @weight.high * stand.low)
  smaller(smaller(beside, below), @run.high - @run.low)
}

// Upright cylinders with no bottoms, each around a box or around other discs.
pub data Discs {
  x: [i32; lanes] = [0; lanes],
  y: [i32; lanes] = [0; lanes],
  top: [i32; lanes] = [0; lanes],
  radius: Row = [0.0; lanes],
  used: u16 = 0,
}

pub inline fn Beam.discs_near(self, discs: Discs, stand: Stand) -> u16 {
  var room = [F32(0); lanes]
  for k in 0..lanes {
    (east, north) = (offset(discs.x[k], stand.origin.x), offset(discs.y[k], stand.origin.y))
    (radius, top) = (discs.radius[k], offset(discs.top[k], stand.origin.z))
    room[k] = @pass(stand, east, north, radius, radius, top).overlap(stand)
  }

  discs.used & masks.bitmask_x16(k => room[k] >= 0.0)
}

// For each of 16 boxes, where an eye has to be for the box to cut any of its lines in a beam, and
// where it cuts them all.
pub type Gates {
  left: Row = [0.0; lanes],
  right: Row = [0.0; lanes],
  top: Row = [0.0; lanes],
  cover_left: Row = [0.0; lanes],
  cover_right: Row = [0.0; lanes],
  cover_top: Row = [0.0; lanes],
  ahead: u16 = 0,
  covering: u16 = 0,
}

pub fn Gates.new() -> Gates { Gates {} }

// Sets the boxes' gates, and returns a mask of those that a line may touch.
pub inline fn Beam.boxes_near(self, boxes: Boxes, stand: Stand, edit gates: Gates) -> u16 {
  var left = [F32(0); lanes], right = [F32(0); lanes], top = [F32(0); lanes]
  var cover_left = [F32(0); lanes], cover_right = [F32(0); lanes], cover_top = [F32(0); lanes]
  var overlap = [F32(0); lanes], lowest = [F32(0); lanes]
  var first_run = [F32(0); lanes], last_run = [F32(0); lanes]
  for k in 0..lanes {
    straight = boxes.sine[k].mul_add(@sine, boxes.cosine[k] * @cosine).abs()
    askew = boxes.sine[k].mul_add(@cosine, -boxes.cosine[k] * @sine).abs()
    passage = @pass(
      stand,
      offset(boxes.x[k], stand.origin.x),
      offset(boxes.y[k], stand.origin.y),
      boxes.half_depth[k].mul_add(straight, boxes.half_width[k] * askew),
      boxes.half_width[k].mul_add(straight, boxes.half_depth[k] * askew),
      offset(boxes.top[k], stand.origin.z),
    )

    (overlap[k], lowest[k]) = (passage.overlap(stand), passage.lowest)
    (first_run[k], last_run[k]) = (passage.run.low, passage.run.high)

    // A passage bounds an eye's part of the mix, and a gate bounds the eye.
    per_both = 1.0 / (passage.weight.low * passage.weight.high)
    (less, more) = (passage.weight.low * per_both, passage.weight.high * per_both)
    left[k] = smaller(passage.side.low * less, passage.side.low * more)
    right[k] = larger(passage.side.high * less, passage.side.high * more)
    top[k] = larger(passage.top * less, passage.top * more)
    cover_left[k] = larger(passage.cover.low * less, passage.cover.low * more)
    cover_right[k] = smaller(passage.cover.high * less, passage.cover.high * more)
    cover_top[k] = smaller(passage.cover_top * less, passage.cover_top * more)
  }

  grounded = masks.bitmask_x16(k => boxes.base[k] <= stand.floor)
    | masks.bitmask_x16(k => offset(boxes.base[k], stand.origin.z) <= lowest[k])
  ahead = if @is_corridor { 0 } else { grounded & masks.bitmask_x16(k => first_run[k] > 0.0) }

  // A box only covers lines that all go past it.
  covering = ahead & masks.bitmask_x16(k => {
    (last_run[k] < @ahead.low) & (cover_left[k] <= cover_right[k]) & (cover_top[k] >= stand.low)
  })

  gates = Gates { left, right, top, cover_left, cover_right, cover_top, ahead, covering }
  masks.bitmask_x16(k => overlap[k] >= 0.0)
}

// Sets how far right of the beam each eye is.
pub inline fn Beam.place_eyes(self, bank: Bank, edit rights: [F32; bank_size]) {
  bank.each_row(first => {
    var row = [F32(0); lanes]
    for k in 0..lanes {
      row[k] = bank.east[first + k] * @cosine - bank.north[first + k] * @sine
    }

    for k in 0..lanes { rights[first + k] = row[k] }
  })
}

// This is the promise that `Shadow.cast` asks for.
pub inline fn Gates.is_ahead(self, box: masks.Lane16) -> Bool { ((@ahead >> box) & 1) != 0 }

// Returns a mask of the windows that may have a line through the box.
pub inline fn Gates.touched(self, box: masks.Lane16, bank: Bank, rights: [F32; bank_size]) -> u64 {
  eyes_within(bank, rights, @left[box], @right[box], @top[box])
}

// Returns a mask of windows whose lines all go through the box.
pub inline fn Gates.covered(self, box: masks.Lane16, bank: Bank, rights: [F32; bank_size]) -> u64 {
  if ((@covering >> box) & 1) == 0 { return 0 }
  eyes_within(bank, rights, @cover_left[box], @cover_right[box], @cover_top[box])
}

inline fn eyes_within(
  bank: Bank,
  rights: [F32; bank_size],
  left: F32,
  right: F32,
  top: F32,
) -> u64 {
  var within: u64 = 0
  bank.each_row(first => {
    row = masks.bitmask_x16(k => {
      (rights[first + k] >= left) & (rights[first + k] <= right) & (bank.up[first + k] <= top)
    })

    within |= u64(row) << first
  })

  within
}

// Says whether a box is surely behind the wall of each of a bank's windows, as their own tower is.
pub simd fn is_behind_walls(box: Solid, bank: Bank, stand: Stand) -> Bool {
  (east, north) = (offset(box.x, stand.origin.x), offset(box.y, stand.origin.y))
  size = east.abs() + north.abs() + box.half_width + box.half_depth + stand.radius
  behind = masks.bitmask_x64(k => {
    (sine, cosine) = (bank.sine[k], bank.cosine[k])
    center = sine * (east - bank.east[k]) + cosine * (north - bank.north[k])
    reach = box.half_depth * (sine * box.sine + cosine * box.cosine).abs()
      + box.half_width * (sine * box.cosine - cosine * box.sine).abs()
    center + reach < -size * rounding_allowance
  })

  (behind & bank.used()) == bank.used()
}
