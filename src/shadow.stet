// Tests the lines from a bank's windows to a patch against one box, with a point in each lane.
//
// The lanes work in F32, which rounds. So they only settle a line that hits or misses by more than
// rounding can explain, and pass the rest to the exact test.
//
// Errors are counted here in units of 2^-24. Measured from the box, along its axes, a point is off
// by at most 5 times its `size`, which adds up its distances and the box's own. An eye is off by 6
// times its size. Each test adds up products of a point's distance and an eye's.
import masks
import ./crowd { Bank, Lines, Stand, bank_size, windows_where }
import ./geometry { Cuboid, Direction, unit }
import ./patches { Patch, Spot }
import ./rows { Row, each_bit, lanes, larger, offset, smaller }

// A Cuboid, in the widths that vectors use.
pub type Solid {
  pub readonly x: i32,
  pub readonly y: i32,
  pub readonly base: i32,
  pub readonly top: i32,
  pub readonly sine: F32,
  pub readonly cosine: F32,
  pub readonly half_width: F32,
  pub readonly half_depth: F32,
}
  claim -2.0 <= @sine <= 2.0 and -2.0 <= @cosine <= 2.0
  claim -1e7 <= @half_width <= 1e7 and -1e7 <= @half_depth <= 1e7

pub fn Solid.new(shape: Cuboid) -> Solid {
  Solid {
    x: i32(shape.x),
    y: i32(shape.y),
    base: i32(shape.base),
    top: i32(shape.top),
    sine: F32(shape.bearing.east) / F32(unit),
    cosine: F32(shape.bearing.north) / F32(unit),
    half_width: F32(shape.width) / 2.0,
    half_depth: F32(shape.depth) / 2.0,
  }
}

// Nothing was lost: an F32 holds half of any Length, and a sine to a tenth of a Direction's unit.
pub fn Solid.shape(self) -> Cuboid {
  bearing = Direction.of_parts(nearest(F64(@sine) * F64(unit)), nearest(F64(@cosine) * F64(unit)))
  (width, depth) = (nearest(2.0 * F64(@half_width)), nearest(2.0 * F64(@half_depth)))
  Cuboid { x: @x, y: @y, width, depth, bearing, base: @base, top: @top }
}

inline fn nearest(number: F64) -> Int {
  proved require -1e9 <= number <= 1e9
  claim never panics

  number.round_half_even().to_int() else panic("it was made from an Int")
}

// Up to 16 Solids, with one in each lane.
pub data Boxes {
  x: [i32; lanes] = [0; lanes],
  y: [i32; lanes] = [0; lanes],
  base: [i32; lanes] = [0; lanes],
  top: [i32; lanes] = [0; lanes],
  sine: Row = [0.0; lanes],
  cosine: Row = [0.0; lanes],
  half_width: Row = [0.0; lanes],
  half_depth: Row = [0.0; lanes],
}

pub inline fn Boxes.put(edit self, k: masks.Lane16, box: Solid) {
  (@x[k], @y[k], @base[k], @top[k]) = (box.x, box.y, box.base, box.top)
  (@sine[k], @cosine[k]) = (box.sine, box.cosine)
  (@half_width[k], @half_depth[k]) = (box.half_width, box.half_depth)
}

// One axis of each of 16 boxes, and where the crowd's origin is on it.
data Axes { east: Row = [0.0; lanes], north: Row = [0.0; lanes], origin: Row = [0.0; lanes] }

// How 16 boxes are placed, for testing lines to one patch.
pub type Frames {
  across: Axes = Axes {},
  along: Axes = Axes {},
  top: Row = [0.0; lanes],
  eye_size: Row = [0.0; lanes],
}

pub fn Frames.new() -> Frames { Frames {} }

// Scratch space for where each of a bank's eyes is, on a box's axes.
pub type Shadow {
  eye_across: [F32; bank_size] = [0.0; bank_size],
  eye_along: [F32; bank_size] = [0.0; bank_size],
}

pub fn Shadow.new() -> Shadow { Shadow {} }

// The lines that surely hit a box, and those that may, which include them.
pub data Hits { sure: Lines = [0; bank_size], maybe: Lines = [0; bank_size] }

// A box is the same both ways, so its axes are turned to point toward the patch.
pub inline fn Frames.set(edit self, boxes: Boxes, patch: Patch, stand: Stand) {
  var across = Axes {}, along = Axes {}, top = [F32(0); lanes], eye_size = [F32(0); lanes]
  (x, y, spread) = (patch.x[0], patch.y[0], 1.5 * stand.radius + stand.height)
  for k in 0..lanes {
    (sine, cosine) = (boxes.sine[k], boxes.cosine[k])
    (to_east, to_north) = (offset(x, boxes.x[k]), offset(y, boxes.y[k]))
    (is_right, is_forward) =
      (to_east * cosine > to_north * sine, to_east * sine > -to_north * cosine)
    across.east[k] = if is_right { cosine } else { -cosine }
    across.north[k] = if is_right { -sine } else { sine }
    along.east[k] = if is_forward { sine } else { -sine }
    along.north[k] = if is_forward { cosine } else { -cosine }

    (east, north) = (offset(stand.origin.x, boxes.x[k]), offset(stand.origin.y, boxes.y[k]))
    across.origin[k] = east.mul_add(across.east[k], north * across.north[k])
    along.origin[k] = east.mul_add(along.east[k], north * along.north[k])
    top[k] = offset(boxes.top[k], stand.origin.z)
    eye_size[k] = (across.origin[k].abs() + along.origin[k].abs())
      + (boxes.half_width[k] + boxes.half_depth[k])
      + (top[k].abs() + spread)
  }

  (@across, @along, @top, @eye_size) = (across, along, top, eye_size)
}

// A patch's points, from the middle of the box's top.
data Ends { across: Row, along: Row, up: Row, size: Row }

inline fn Frames.ends(self, boxes: Boxes, box: masks.Lane16, patch: Patch) -> Ends {
  var across = [F32(0); lanes], along = [F32(0); lanes]
  var up = [F32(0); lanes], size = [F32(0); lanes]
  for k in 0..lanes {
    (east, north) = (offset(patch.x[k], boxes.x[box]), offset(patch.y[k], boxes.y[box]))
    across[k] = east.mul_add(@across.east[box], north * @across.north[box])
    along[k] = east.mul_add(@along.east[box], north * @along.north[box])
    up[k] = offset(patch.z[k], boxes.top[box])
    halves = boxes.half_width[box] + boxes.half_depth[box] + 1.0
    size[k] = (across[k].abs() + along[k].abs()) + (up[k].abs() + halves)
  }

  Ends { across, along, up, size }
}

inline fn Shadow.place_eyes(edit self, frames: Frames, box: masks.Lane16, bank: Bank) {
  (u_east, u_north, u_origin) =
    (frames.across.east[box], frames.across.north[box], frames.across.origin[box])
  (v_east, v_north, v_origin) =
    (frames.along.east[box], frames.along.north[box], frames.along.origin[box])
  bank.each_row(first => {
    var u = [F32(0); lanes], v = [F32(0); lanes]
    for k in 0..lanes {
      (x, y) = (bank.east[first + k], bank.north[first + k])
      u[k] = x.mul_add(u_east, y.mul_add(u_north, u_origin))
      v[k] = x.mul_add(v_east, y.mul_add(v_north, v_origin))
    }

    for k in 0..lanes { @eye_across[first + k] = u[k] }
    for k in 0..lanes { @eye_along[first + k] = v[k] }
  })
}

// The box that's being tested. `top` is above the crowd's origin.
data Obstacle { half_width: F32, half_depth: F32, top: F32, eye_size: F32 }

// Sets the hits on one of the boxes, for each of the windows `among`. `is_ahead` promises that the
// box and the points are all on one side of the eyes, and that no line passes under the box.
pub inline fn Shadow.cast(
  edit self,
  boxes: Boxes,
  frames: Frames,
  box: masks.Lane16,
  patch: Patch,
  bank: Bank,
  among: u64,
  is_ahead: Bool,
  edit hits: Hits,
) {
  ends = frames.ends(boxes, box, patch)
  @place_eyes(frames, box, bank)
  obstacle = Obstacle {
    half_width: boxes.half_width[box],
    half_depth: boxes.half_depth[box],
    top: frames.top[box],
    eye_size: frames.eye_size[box],
  }

  var outline = [[F32(0); lanes]; 12]
  if is_ahead
      and (outline_at_corner(edit outline, obstacle, ends)
        or outline_from_below(edit outline, obstacle, ends)) {
    @cast_outline(outline, obstacle, ends, bank, among, edit hits)
  } else {
    @cast_any(obstacle, offset(boxes.top[box], boxes.base[box]) / 2.0, ends, bank, among, edit hits)
  }
}

// This is 16 units. A test in `cast_outline` is off by at most 15 times the product of the sizes: 5
// from the point, 6 from the eye and 4 from its own steps.
const rounding_allowance: F32 = 1.0 / 1_048_576.0

// The planes through each point and the edges of a box, as that point sees it. An eye is hidden if
// it's inside all four. Each has three rows, a, b and c, and an eye is inside if
// `a * x + b * y + c` is positive, where x and y are two of its coordinates.
type Outline = [Row; 12]

// Each plane's first row. The first two go through upright edges, and take an eye's across and
// along.
const left = 0
const right = 3
const side = 6   // This goes through the top of a side, and takes across and up.
const front = 9  // This goes through the top of the front or back, and takes along and up.

type Plane = Int where 0 <= it <= front

inline fn put(edit outline: Outline, plane: Plane, k: masks.Lane16, a: F32, b: F32, c: F32) {
  outline[plane][k] = a
  outline[plane + 1][k] = b
  outline[plane + 2][k] = c
}

inline fn inside_of(outline: Outline, plane: Plane, k: masks.Lane16, x: F32, y: F32) -> F32 {
  outline[plane][k].mul_add(x, outline[plane + 1][k].mul_add(y, outline[plane + 2][k]))
}

// Sets the outline and returns true, if every point is surely beyond both of the faces that the
// axes point to. Its top edges are the near ones from below, and the far ones from above.
inline fn outline_at_corner(edit outline: Outline, box: Obstacle, ends: Ends) -> Bool {
  (width, depth) = (box.half_width, box.half_depth)
  beyond = masks.bitmask_x16(k => {
    smaller(ends.across[k] - width, ends.along[k] - depth) > ends.size[k] * rounding_allowance
  })

  if beyond != 0xffff { return false }

  for k in 0..lanes {
    (near_u, far_u) = (ends.across[k] - width, ends.across[k] + width)
    (near_v, far_v) = (ends.along[k] - depth, ends.along[k] + depth)
    put(edit outline, left, k, near_v, -far_u, far_u.mul_add(depth, near_v * width))
    put(edit outline, right, k, -far_v, near_u, far_v.mul_add(width, near_u * depth))

    up = ends.up[k]
    roof_u = if up > 0.0 { far_u } else { near_u }
    roof_v = if up > 0.0 { far_v } else { near_v }
    put(edit outline, side, k, up, -roof_u, roof_u.mul_add(box.top, up.abs() * width))
    put(edit outline, front, k, up, -roof_v, roof_v.mul_add(box.top, up.abs() * depth))
  }

  true
}

// The same, for points on any side of the box, if none is above it or in doubt about which faces it
// sees. This is for a box that's square to the lines.
inline fn outline_from_below(edit outline: Outline, box: Obstacle, ends: Ends) -> Bool {
  (width, depth) = (box.half_width, box.half_depth)
  is_plain = masks.bitmask_x16(k => {
    (gap_u, gap_v) = (ends.across[k].abs() - width, ends.along[k].abs() - depth)
    margin = smaller(smaller(gap_u.abs(), gap_v.abs()), larger(gap_u, gap_v))
    (margin > ends.size[k] * rounding_allowance) & (ends.up[k] <= 0.0)
  })

  if is_plain != 0xffff { return false }

  for k in 0..lanes {
    (u, v, up) = (ends.across[k], ends.along[k], ends.up[k])
    (gap_u, gap_v) = (u.abs() - width, v.abs() - depth)
    sign_u = if u > 0.0 { F32(1) } else { -1.0 }
    sign_v = if v > 0.0 { F32(1) } else { -1.0 }

    // These are the corners at the two ends of the faces that the point sees.
    left_u = width * (if gap_v > 0.0 { -sign_v } else { sign_u })
    left_v = depth * (if gap_u > 0.0 { sign_u } else { sign_v })
    right_u = width * (if gap_v > 0.0 { sign_v } else { sign_u })
    right_v = depth * (if gap_u > 0.0 { -sign_u } else { sign_v })
    put(
      edit outline,
      left,
      k,
      v - left_v,
      left_u - u,
      (u - left_u).mul_add(left_v, (left_v - v) * left_u),
    )
    put(
      edit outline,
      right,
      k,
      right_v - v,
      u - right_u,
      (right_u - u).mul_add(right_v, (v - right_v) * right_u),
    )

    // A face that it doesn't see gets a plane that every eye is far inside.
    over_u = if gap_u > 0.0 { gap_u.mul_add(box.top, -up * width) } else { 1e30 }
    over_v = if gap_v > 0.0 { gap_v.mul_add(box.top, -up * depth) } else { 1e30 }
    put(edit outline, side, k, up * sign_u, -gap_u, over_u)
    put(edit outline, front, k, up * sign_v, -gap_v, over_v)
  }

  true
}

inline fn Shadow.cast_outline(
  self,
  outline: Outline,
  box: Obstacle,
  ends: Ends,
  bank: Bank,
  among: u64,
  edit hits: Hits,
) {
  var doubt = [F32(0); lanes]
  for k in 0..lanes {
    doubt[k] = ends.size[k] * (box.eye_size * rounding_allowance)
  }

  each_bit(among, w => {
    (u, v, z) = (@eye_across[w], @eye_along[w], bank.up[w])
    var inside = [F32(0); lanes]
    for k in 0..lanes {
      inside[k] = smaller(
        smaller(inside_of(outline, left, k, u, v), inside_of(outline, right, k, u, v)),
        smaller(inside_of(outline, side, k, u, z), inside_of(outline, front, k, v, z)),
      )
    }

    hits.judge(w, inside, doubt)
  })
}

inline fn Hits.judge(edit self, w: masks.Lane64, inside: Row, doubt: Row) {
  @sure[w] = masks.bitmask_x16(k => inside[k] > doubt[k])
  @maybe[w] = masks.bitmask_x16(k => inside[k] >= -doubt[k])
}

// By the separating axis theorem, a line misses a box exactly if it's wholly outside one face, or
// passes beside the box when both are seen along one axis.
inline fn Shadow.cast_any(
  self,
  box: Obstacle,
  half_height: F32,
  ends: Ends,
  bank: Bank,
  among: u64,
  edit hits: Hits,
) {
  (width, depth, height) = (box.half_width, box.half_depth, half_height)
  var up = [F32(0); lanes], scale = [F32(0); lanes], doubt = [F32(0); lanes]
  for k in 0..lanes {
    (point_size, size) = (ends.size[k] + 2.0 * height, box.eye_size + 2.0 * height)
    up[k] = ends.up[k] + height

    // A face's test has no product, so this gives it the same range of error. These tests have more
    // terms than an outline's, and are off by at most 50 units.
    scale[k] = smaller(point_size, size)
    doubt[k] = point_size * size * (4.0 * rounding_allowance)
  }

  each_bit(among, w => {
    (u, v, z) = (@eye_across[w], @eye_along[w], bank.up[w] - box.top + height)
    var inside = [F32(0); lanes]
    for k in 0..lanes {
      a = Track { eye: u, point: ends.across[k], half: width }
      b = Track { eye: v, point: ends.along[k], half: depth }
      c = Track { eye: z, point: up[k], half: height }
      faces = smaller(smaller(a.within_faces(), b.within_faces()), c.within_faces())
      edges = smaller(smaller(a.within_edges(b), a.within_edges(c)), b.within_edges(c))
      inside[k] = smaller(faces * scale[k], edges)
    }

    hits.judge(w, inside, doubt)
  })
}

// A line on one of a box's axes, from its center.
data Track { eye: F32, point: F32, half: F32 }

inline fn Track.within_faces(self) -> F32 {
  @half - larger(smaller(@eye, @point), -larger(@eye, @point))
}

inline fn Track.within_edges(self, other: Track) -> F32 {
  room = @half.mul_add((other.point - other.eye).abs(), other.half * (@point - @eye).abs())
  room - @point.mul_add(other.eye, -other.point * @eye).abs()
}

// Returns a mask of the windows that have a line in doubt, among the `wanted` ones.
pub inline fn Hits.in_doubt(self, wanted: Lines) -> u64 {
  windows_where(w => ((@maybe[w] ^ @sure[w]) & wanted[w]) != 0)
}

// Makes `sure` exact for the `wanted` lines of the windows `among`.
pub fn Hits.settle(
  edit self,
  box: Solid,
  patch: Patch,
  bank: Bank,
  eyes: [Spot],
  among: u64,
  wanted: Lines,
) {
  shape = box.shape()
  each_bit(among, w => {
    eye = eyes[bank.window[w]].point()
    each_bit((@maybe[w] ^ @sure[w]) & wanted[w], k => {
      if shape.blocks(eye, patch.point(k)) { @sure[w] |= u16(1 << k) }
    })
  })
}
