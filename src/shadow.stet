// Tests the lines from a bank's windows to a patch against one box, with a point in each lane.
//
// The lanes work in F32, which rounds. So they only settle a line that hits or misses by more than
// rounding can explain, and pass the rest to the exact test.
//
// Errors are counted here in units of 2^-24. Measured from the box, along its axes, a point is off
// by at most 5 times the sum of its distances and the box's sizes, which is `point_size`, and an
// eye by 6 times `eye_size`. Each test adds up products of one with the other.
import masks
import ./crowd { Bank, Stand, bank_size }
import ./geometry { Cuboid, Window, unit }
import ./patches { Patch }
import ./rows { Row, each_bit, lanes, larger, offset, smaller }

// A Cuboid, in the widths that vectors use.
pub data Solid {
  x: i32,
  y: i32,
  base: i32,
  top: i32,
  sine: F32,
  cosine: F32,
  half_width: F32,
  half_depth: F32,
}

pub fn Solid.new(shape: Cuboid) -> Solid {
  Solid {
    x: i32(shape.x),
    y: i32(shape.y),
    base: i32(shape.base),
    top: i32(shape.top),
    sine: F32(shape.bearing.east) / F32(unit),
    cosine: F32(shape.bearing.north) / F32(unit),
    half_width: F32(shape.width) / 2.0,
    half_depth: F32(shape.depth) / 2.0,
  }
}

// Scratch space, with an item for each window of a bank.
pub type Shadow {
  across: [F32; bank_size] = [0.0; bank_size],  // where the eye is, on the box's axes
  along: [F32; bank_size] = [0.0; bank_size],
  unsure: [u16; bank_size] = [0; bank_size],  // the lines that are too close to call
}

pub fn Shadow.new() -> Shadow { Shadow {} }

// The box's axes, on the map. Either may be turned around, since the box is the same both ways.
data Axes { across_east: F32, across_north: F32, along_east: F32, along_north: F32 }

inline fn Axes.across(self, east: F32, north: F32) -> F32 {
  east.mul_add(@across_east, north * @across_north)
}

inline fn Axes.along(self, east: F32, north: F32) -> F32 {
  east.mul_add(@along_east, north * @along_north)
}

// Points both axes toward the patch's first point.
inline fn Axes.new(box: Solid, patch: Patch) -> Axes {
  (east, north) = (offset(patch.x[0], box.x), offset(patch.y[0], box.y))
  across = F32(1).copysign(east * box.cosine - north * box.sine)
  along = F32(1).copysign(east * box.sine + north * box.cosine)
  Axes {
    across_east: across * box.cosine,
    across_north: -across * box.sine,
    along_east: along * box.sine,
    along_north: along * box.cosine,
  }
}

// A patch's points, from the middle of the box's top.
data Ends { across: Row, along: Row, up: Row, size: Row }

inline fn Ends.new(box: Solid, axes: Axes, patch: Patch) -> Ends {
  var across = [F32(0); lanes], along = [F32(0); lanes]
  var up = [F32(0); lanes], size = [F32(0); lanes]
  halves = box.half_width + box.half_depth + 1.0
  for k in 0..lanes {
    (east, north) = (offset(patch.x[k], box.x), offset(patch.y[k], box.y))
    (across[k], along[k]) = (axes.across(east, north), axes.along(east, north))
    up[k] = offset(patch.z[k], box.top)
    size[k] = (east.abs() + north.abs()) + (up[k].abs() + halves)
  }

  Ends { across, along, up, size }
}

// Returns `eye_size`.
inline fn Shadow.place_eyes(edit self, box: Solid, axes: Axes, bank: Bank, stand: Stand) -> F32 {
  (east, north) = (offset(stand.origin.x, box.x), offset(stand.origin.y, box.y))
  (across, along) = (axes.across(east, north), axes.along(east, north))
  bank.each_row(first => {
    var u = [F32(0); lanes], v = [F32(0); lanes]
    for k in 0..lanes {
      (x, y) = (bank.east[first + k], bank.north[first + k])
      u[k] = x.mul_add(axes.across_east, y.mul_add(axes.across_north, across))
      v[k] = x.mul_add(axes.along_east, y.mul_add(axes.along_north, along))
    }

    for k in 0..lanes { @across[first + k] = u[k] }
    for k in 0..lanes { @along[first + k] = v[k] }
  })

  (east.abs() + north.abs())
    + (box.half_width + box.half_depth)
    + (offset(box.top, stand.origin.z).abs() + (1.5 * stand.radius + stand.height))
}

// Calls `on_cut` with each of the windows `among`, and lines from it that surely hit the box.
// Returns true if there are others that `settle` has to decide. `is_ahead` promises that the box
// and the points are all on one side of the eyes, and that no line passes under the box.
pub inline fn Shadow.cast(
  edit self,
  box: Solid,
  patch: Patch,
  bank: Bank,
  stand: Stand,
  among: u64,
  is_ahead: Bool,
  on_cut: fn(masks.Lane64, u16),
) -> Bool {
  axes = Axes(box, patch)
  ends = Ends(box, axes, patch)
  eye_size = @place_eyes(box, axes, bank, stand)
  top = offset(box.top, stand.origin.z)
  if is_ahead and ends.face_a_corner(box) {
    @cast_outline(box, ends, top, eye_size, bank, among, on_cut)
  } else {
    @cast_any(box, ends, top, eye_size, bank, among, on_cut)
  }
}

// This is 32 units. A test in `cast_outline` is off by at most 28 times the product of the sizes.
const rounding_allowance: F32 = 1.0 / 524_288.0

// Says whether every point is surely beyond both of the sides that the axes point to.
inline fn Ends.face_a_corner(self, box: Solid) -> Bool {
  beyond = masks.bitmask_x16(k => {
    gap = smaller(@across[k] - box.half_width, @along[k] - box.half_depth)
    gap > @size[k] * rounding_allowance
  })

  beyond == 0xffff
}

// From a point that faces its corner, a box's outline is two upright edges and two of its top: the
// near ones from below, and the far ones from above. An eye is hidden if it's inside all four of
// the planes through the point and those edges.
inline fn Shadow.cast_outline(
  edit self,
  box: Solid,
  ends: Ends,
  top: F32,
  eye_size: F32,
  bank: Bank,
  among: u64,
  on_cut: fn(masks.Lane64, u16),
) -> Bool {
  (width, depth) = (box.half_width, box.half_depth)
  var near_u = [F32(0); lanes], far_u = [F32(0); lanes]
  var near_v = [F32(0); lanes], far_v = [F32(0); lanes]
  var roof_u = [F32(0); lanes], roof_v = [F32(0); lanes]
  var left = [F32(0); lanes], right = [F32(0); lanes]
  var over_u = [F32(0); lanes], over_v = [F32(0); lanes], doubt = [F32(0); lanes]
  for k in 0..lanes {
    (near_u[k], far_u[k]) = (ends.across[k] - width, ends.across[k] + width)
    (near_v[k], far_v[k]) = (ends.along[k] - depth, ends.along[k] + depth)
    left[k] = far_u[k].mul_add(depth, near_v[k] * width)
    right[k] = far_v[k].mul_add(width, near_u[k] * depth)
    roof_u[k] = if ends.up[k] > 0.0 { far_u[k] } else { near_u[k] }
    roof_v[k] = if ends.up[k] > 0.0 { far_v[k] } else { near_v[k] }
    over_u[k] = roof_u[k].mul_add(top, ends.up[k].abs() * width)
    over_v[k] = roof_v[k].mul_add(top, ends.up[k].abs() * depth)
    doubt[k] = ends.size[k] * (eye_size * rounding_allowance)
  }

  var any_unsure: u16 = 0
  each_bit(among, w => {
    (u, v, z) = (@across[w], @along[w], bank.up[w])
    var inside = [F32(0); lanes]
    for k in 0..lanes {
      sides = smaller(
        near_v[k].mul_add(u, (-far_u[k]).mul_add(v, left[k])),
        near_u[k].mul_add(v, (-far_v[k]).mul_add(u, right[k])),
      )

      roof = smaller(
        ends.up[k].mul_add(u, (-roof_u[k]).mul_add(z, over_u[k])),
        ends.up[k].mul_add(v, (-roof_v[k]).mul_add(z, over_v[k])),
      )

      inside[k] = smaller(sides, roof)
    }

    any_unsure |= @judge(w, inside, doubt, on_cut)
  })

  any_unsure != 0
}

// Returns the lines that are too close to call.
inline fn Shadow.judge(
  edit self,
  w: masks.Lane64,
  inside: Row,
  doubt: Row,
  on_cut: fn(masks.Lane64, u16),
) -> u16 {
  hits = masks.bitmask_x16(k => inside[k] > doubt[k])
  unsure = masks.bitmask_x16(k => inside[k] >= -doubt[k]) ^ hits
  @unsure[w] = unsure
  on_cut(w, hits)
  unsure
}

// By the separating axis theorem, a line misses a box exactly if it's wholly outside one face, or
// passes beside the box when both are seen along one axis.
inline fn Shadow.cast_any(
  edit self,
  box: Solid,
  ends: Ends,
  top: F32,
  eye_size: F32,
  bank: Bank,
  among: u64,
  on_cut: fn(masks.Lane64, u16),
) -> Bool {
  (width, depth, height) = (box.half_width, box.half_depth, offset(box.top, box.base) / 2.0)
  var up = [F32(0); lanes], scale = [F32(0); lanes], doubt = [F32(0); lanes]
  for k in 0..lanes {
    (point_size, size) = (ends.size[k] + 2.0 * height, eye_size + 2.0 * height)
    up[k] = ends.up[k] + height

    // A face's test has no product, so this gives it the same range of error. These tests have more
    // terms than an outline's, and are off by at most 50 units.
    scale[k] = smaller(point_size, size)
    doubt[k] = point_size * size * (2.0 * rounding_allowance)
  }

  var any_unsure: u16 = 0
  each_bit(among, w => {
    (u, v, z) = (@across[w], @along[w], bank.up[w] - top + height)
    var inside = [F32(0); lanes]
    for k in 0..lanes {
      a = Track { eye: u, point: ends.across[k], half: width }
      b = Track { eye: v, point: ends.along[k], half: depth }
      c = Track { eye: z, point: up[k], half: height }
      faces = smaller(smaller(a.within_faces(), b.within_faces()), c.within_faces())
      edges = smaller(smaller(a.within_edges(b), a.within_edges(c)), b.within_edges(c))
      inside[k] = smaller(faces * scale[k], edges)
    }

    any_unsure |= @judge(w, inside, doubt, on_cut)
  })

  any_unsure != 0
}

// A line on one of a box's axes, from its center.
data Track { eye: F32, point: F32, half: F32 }

inline fn Track.within_faces(self) -> F32 {
  @half - larger(smaller(@eye, @point), -larger(@eye, @point))
}

inline fn Track.within_edges(self, other: Track) -> F32 {
  room = @half.mul_add((other.point - other.eye).abs(), other.half * (@point - @eye).abs())
  room - @point.mul_add(other.eye, -other.point * @eye).abs()
}

// Returns which of the lines `among` from a window, that `cast` left open, the box blocks.
pub fn Shadow.settle(
  self,
  shape: Cuboid,
  patch: Patch,
  w: masks.Lane64,
  window: Window,
  among: u16,
) -> u16 {
  var hits: u16 = 0
  each_bit(@unsure[w] & among, k => {
    if shape.blocks(window.eye(), patch.point(k)) { hits |= u16(1 << k) }
  })

  hits
}

pub inline fn Shadow.is_unsure(self, w: masks.Lane64, among: u16) -> Bool {
  (@unsure[w] & among) != 0
}
