// Tests the lines from a bank's windows to a patch against one box, with a point in each lane.
//
// The lanes work in F32, which rounds. So they only settle a line that hits or misses by more than
// rounding can explain, and pass the rest to the exact test.
//
// Errors are counted here in units of 2^-24. Measured from the box, along its axes, a point is off
// by at most 5 times its `size`, which adds up its distances and the box's own. An eye is off by 6
// times its size. Each test adds up products of a point's distance and an eye's.
import hint
import masks
import ./crowd { Bank, Lines, Stand, bank_size, windows_where }
import ./geometry { Cuboid, unit }
import ./patches { Patch, Spot }
import ./rows { Row, each_bit, lanes, larger, offset, smaller }

// A Cuboid, in the widths that vectors use.
pub data Solid {
  x: i32,
  y: i32,
  base: i32,
  top: i32,
  sine: F32,
  cosine: F32,
  half_width: F32,
  half_depth: F32,
}

pub fn Solid.new(shape: Cuboid) -> Solid {
  Solid {
    x: i32(shape.x),
    y: i32(shape.y),
    base: i32(shape.base),
    top: i32(shape.top),
    sine: F32(shape.bearing.east) / F32(unit),
    cosine: F32(shape.bearing.north) / F32(unit),
    half_width: F32(shape.width) / 2.0,
    half_depth: F32(shape.depth) / 2.0,
  }
}

// Up to 16 Solids, with one in each lane.
pub data Boxes {
  x: [i32; lanes] = [0; lanes],
  y: [i32; lanes] = [0; lanes],
  base: [i32; lanes] = [0; lanes],
  top: [i32; lanes] = [0; lanes],
  sine: Row = [0.0; lanes],
  cosine: Row = [0.0; lanes],
  half_width: Row = [0.0; lanes],
  half_depth: Row = [0.0; lanes],
}

pub inline fn Boxes.put(edit self, k: masks.Lane16, box: Solid) {
  (@x[k], @y[k], @base[k], @top[k]) = (box.x, box.y, box.base, box.top)
  (@sine[k], @cosine[k]) = (box.sine, box.cosine)
  (@half_width[k], @half_depth[k]) = (box.half_width, box.half_depth)
}

// One axis of each of 16 boxes, and where the crowd's origin is on it.
data Axes { east: Row = [0.0; lanes], north: Row = [0.0; lanes], origin: Row = [0.0; lanes] }

// How 16 boxes are placed, for testing lines to one patch.
pub type Frames {
  across: Axes = Axes {},
  along: Axes = Axes {},
  top: Row = [0.0; lanes],
  eye_size: Row = [0.0; lanes],
}

pub fn Frames.new() -> Frames { Frames {} }

// Scratch space, with an item for each window of a bank.
pub type Shadow {
  eye_across: [F32; bank_size] = [0.0; bank_size],
  eye_along: [F32; bank_size] = [0.0; bank_size],
  unsure: Lines = [0; bank_size],  // the lines that are too close to call
}

pub fn Shadow.new() -> Shadow { Shadow {} }

// A box is the same both ways, so its axes are turned to point toward the patch.
pub inline fn Frames.set(edit self, boxes: Boxes, patch: Patch, stand: Stand) {
  var across = Axes {}, along = Axes {}, top = [F32(0); lanes], eye_size = [F32(0); lanes]
  (x, y, spread) = (patch.x[0], patch.y[0], 1.5 * stand.radius + stand.height)
  for k in 0..lanes {
    (sine, cosine) = (boxes.sine[k], boxes.cosine[k])
    (to_east, to_north) = (offset(x, boxes.x[k]), offset(y, boxes.y[k]))
    (is_right, is_forward) =
      (to_east * cosine > to_north * sine, to_east * sine > -to_north * cosine)
    across.east[k] = if is_right { cosine } else { -cosine }
    across.north[k] = if is_right { -sine } else { sine }
    along.east[k] = if is_forward { sine } else { -sine }
    along.north[k] = if is_forward { cosine } else { -cosine }

    (east, north) = (offset(stand.origin.x, boxes.x[k]), offset(stand.origin.y, boxes.y[k]))
    across.origin[k] = east.mul_add(across.east[k], north * across.north[k])
    along.origin[k] = east.mul_add(along.east[k], north * along.north[k])
    top[k] = offset(boxes.top[k], stand.origin.z)
    eye_size[k] = (across.origin[k].abs() + along.origin[k].abs())
      + (boxes.half_width[k] + boxes.half_depth[k])
      + (top[k].abs() + spread)
  }

  (@across, @along, @top, @eye_size) = (across, along, top, eye_size)
}

// A patch's points, from the middle of the box's top.
data Ends { across: Row, along: Row, up: Row, size: Row }

inline fn Frames.ends(self, boxes: Boxes, box: masks.Lane16, patch: Patch) -> Ends {
  var across = [F32(0); lanes], along = [F32(0); lanes]
  var up = [F32(0); lanes], size = [F32(0); lanes]
  for k in 0..lanes {
    (east, north) = (offset(patch.x[k], boxes.x[box]), offset(patch.y[k], boxes.y[box]))
    across[k] = east.mul_add(@across.east[box], north * @across.north[box])
    along[k] = east.mul_add(@along.east[box], north * @along.north[box])
    up[k] = offset(patch.z[k], boxes.top[box])
    halves = boxes.half_width[box] + boxes.half_depth[box] + 1.0
    size[k] = (across[k].abs() + along[k].abs()) + (up[k].abs() + halves)
  }

  Ends { across, along, up, size }
}

inline fn Shadow.place_eyes(edit self, frames: Frames, box: masks.Lane16, bank: Bank) {
  (u_east, u_north, u_origin) =
    (frames.across.east[box], frames.across.north[box], frames.across.origin[box])
  (v_east, v_north, v_origin) =
    (frames.along.east[box], frames.along.north[box], frames.along.origin[box])
  bank.each_row(first => {
    var u = [F32(0); lanes], v = [F32(0); lanes]
    for k in 0..lanes {
      (x, y) = (bank.east[first + k], bank.north[first + k])
      u[k] = x.mul_add(u_east, y.mul_add(u_north, u_origin))
      v[k] = x.mul_add(v_east, y.mul_add(v_north, v_origin))
    }

    for k in 0..lanes { @eye_across[first + k] = u[k] }
    for k in 0..lanes { @eye_along[first + k] = v[k] }
  })
}

// The box that's being tested. `top` is above the crowd's origin.
data Obstacle { half_width: F32, half_depth: F32, top: F32, eye_size: F32 }

// For each of the windows `among`, sets `hits` to the lines that surely hit one of the boxes.
// Returns true if there are others that `settle` has to decide.
// `is_ahead` promises that the box and the points are all on one side of the eyes, and that no line
// passes under the box.
pub inline fn Shadow.cast(
  edit self,
  boxes: Boxes,
  frames: Frames,
  box: masks.Lane16,
  patch: Patch,
  bank: Bank,
  among: u64,
  is_ahead: Bool,
  edit hits: Lines,
) -> Bool {
  ends = frames.ends(boxes, box, patch)
  @place_eyes(frames, box, bank)
  obstacle = Obstacle {
    half_width: boxes.half_width[box],
    half_depth: boxes.half_depth[box],
    top: frames.top[box],
    eye_size: frames.eye_size[box],
  }

  if is_ahead & ends.face_a_corner(obstacle) {
    @cast_outline(obstacle, ends, bank, among, edit hits)
  } else {
    @cast_any(obstacle, offset(boxes.top[box], boxes.base[box]) / 2.0, ends, bank, among, edit hits)
  }
}

// This is 16 units. A test in `cast_outline` is off by at most 15 times the product of the sizes: 5
// from the point, 6 from the eye and 4 from its own steps.
const rounding_allowance: F32 = 1.0 / 1_048_576.0

// Says whether every point is surely beyond both of the sides that the axes point to.
inline fn Ends.face_a_corner(self, box: Obstacle) -> Bool {
  beyond = masks.bitmask_x16(k => {
    gap = smaller(@across[k] - box.half_width, @along[k] - box.half_depth)
    gap > @size[k] * rounding_allowance
  })

  beyond == 0xffff
}

// From a point that faces its corner, a box's outline is two upright edges and two of its top: the
// near ones from below, and the far ones from above. An eye is hidden if it's inside all four of
// the planes through the point and those edges.
inline fn Shadow.cast_outline(
  edit self,
  box: Obstacle,
  ends: Ends,
  bank: Bank,
  among: u64,
  edit hits: Lines,
) -> Bool {
  (width, depth) = (box.half_width, box.half_depth)
  var near_u = [F32(0); lanes], far_u = [F32(0); lanes]
  var near_v = [F32(0); lanes], far_v = [F32(0); lanes]
  var roof_u = [F32(0); lanes], roof_v = [F32(0); lanes]
  var left = [F32(0); lanes], right = [F32(0); lanes]
  var over_u = [F32(0); lanes], over_v = [F32(0); lanes], doubt = [F32(0); lanes]
  for k in 0..lanes {
    (near_u[k], far_u[k]) = (ends.across[k] - width, ends.across[k] + width)
    (near_v[k], far_v[k]) = (ends.along[k] - depth, ends.along[k] + depth)
    left[k] = far_u[k].mul_add(depth, near_v[k] * width)
    right[k] = far_v[k].mul_add(width, near_u[k] * depth)
    roof_u[k] = if ends.up[k] > 0.0 { far_u[k] } else { near_u[k] }
    roof_v[k] = if ends.up[k] > 0.0 { far_v[k] } else { near_v[k] }
    over_u[k] = roof_u[k].mul_add(box.top, ends.up[k].abs() * width)
    over_v[k] = roof_v[k].mul_add(box.top, ends.up[k].abs() * depth)
    doubt[k] = ends.size[k] * (box.eye_size * rounding_allowance)
  }

  var any_unsure: u16 = 0
  each_bit(among, w => {
    (u, v, z) = (@eye_across[w], @eye_along[w], bank.up[w])
    var inside = [F32(0); lanes]
    for k in 0..lanes {
      sides = smaller(
        near_v[k].mul_add(u, (-far_u[k]).mul_add(v, left[k])),
        near_u[k].mul_add(v, (-far_v[k]).mul_add(u, right[k])),
      )

      roof = smaller(
        ends.up[k].mul_add(u, (-roof_u[k]).mul_add(z, over_u[k])),
        ends.up[k].mul_add(v, (-roof_v[k]).mul_add(z, over_v[k])),
      )

      inside[k] = smaller(sides, roof)
    }

    any_unsure |= @judge(w, inside, doubt, edit hits)
  })

  any_unsure != 0
}

// Returns the lines that are too close to call.
inline fn Shadow.judge(
  edit self,
  w: masks.Lane64,
  inside: Row,
  doubt: Row,
  edit hits: Lines,
) -> u16 {
  sure = masks.bitmask_x16(k => inside[k] > doubt[k])
  unsure = masks.bitmask_x16(k => inside[k] >= -doubt[k]) ^ sure
  (hits[w], @unsure[w]) = (sure, unsure)
  unsure
}

// By the separating axis theorem, a line misses a box exactly if it's wholly outside one face, or
// passes beside the box when both are seen along one axis.
inline fn Shadow.cast_any(
  edit self,
  box: Obstacle,
  half_height: F32,
  ends: Ends,
  bank: Bank,
  among: u64,
  edit hits: Lines,
) -> Bool {
  (width, depth, height) = (box.half_width, box.half_depth, half_height)
  var up = [F32(0); lanes], scale = [F32(0); lanes], doubt = [F32(0); lanes]
  for k in 0..lanes {
    (point_size, size) = (ends.size[k] + 2.0 * height, box.eye_size + 2.0 * height)
    up[k] = ends.up[k] + height

    // A face's test has no product, so this gives it the same range of error. These tests have more
    // terms than an outline's, and are off by at most 50 units.
    scale[k] = smaller(point_size, size)
    doubt[k] = point_size * size * (4.0 * rounding_allowance)
  }

  var any_unsure: u16 = 0
  each_bit(among, w => {
    (u, v, z) = (@eye_across[w], @eye_along[w], bank.up[w] - box.top + height)
    var inside = [F32(0); lanes]
    for k in 0..lanes {
      a = Track { eye: u, point: ends.across[k], half: width }
      b = Track { eye: v, point: ends.along[k], half: depth }
      c = Track { eye: z, point: up[k], half: height }
      faces = smaller(smaller(a.within_faces(), b.within_faces()), c.within_faces())
      edges = smaller(smaller(a.within_edges(b), a.within_edges(c)), b.within_edges(c))
      inside[k] = smaller(faces * scale[k], edges)
    }

    any_unsure |= @judge(w, inside, doubt, edit hits)
  })

  any_unsure != 0
}

// A line on one of a box's axes, from its center.
data Track { eye: F32, point: F32, half: F32 }

inline fn Track.within_faces(self) -> F32 {
  @half - larger(smaller(@eye, @point), -larger(@eye, @point))
}

inline fn Track.within_edges(self, other: Track) -> F32 {
  room = @half.mul_add((other.point - other.eye).abs(), other.half * (@point - @eye).abs())
  room - @point.mul_add(other.eye, -other.point * @eye).abs()
}

// Adds the hits that the last `cast` left open, if they're among the `wanted` lines.
pub simd fn Shadow.settle(
  self,
  shape: Cuboid,
  patch: Patch,
  bank: Bank,
  eyes: [Spot],
  among: u64,
  wanted: Lines,
  edit hits: Lines,
) {
  hint.no_inline()
  each_bit(among & windows_where(w => (@unsure[w] & wanted[w]) != 0), w => {
    eye = eyes[bank.window[w]].point()
    each_bit(@unsure[w] & wanted[w], k => {
      if shape.blocks(eye, patch.point(k)) { hits[w] |= u16(1 << k) }
    })
  })
}
