// Tests 64 sight lines against a box at once, one in each lane.
//
// The lanes work in F32, which rounds. So they only settle a line that hits or misses by more than
// rounding can explain, and pass the rest to the exact test.
import masks
import ./geometry { Cuboid, Point, Window, unit }

pub const lanes = 64

// Up to 64 points of a target. Each mask in this module has a bit for each of them.
pub type Patch { x: [i32; lanes], y: [i32; lanes], z: [i32; lanes], used: u64 }

pub fn Patch.new(points: [Point]) -> Patch {
  require 1 <= points.size <= lanes

  var patch = Patch { x: [0; lanes], y: [0; lanes], z: [0; lanes], used: 0 }
  for k, point in points {
    (patch.x[k], patch.y[k], patch.z[k]) = (i32(point.x), i32(point.y), i32(point.z))
    patch.used |= u64(1) << k
  }

  patch
}

fn Patch.point(self, k: Int) -> Point { Point { x: @x[k], y: @y[k], z: @z[k] } }

type Row = [F32; lanes]

// The lines from one window to a patch. Each is `length` times the step (east, north, up). Lengths
// are measured along the axes, so a step's parts add up to 1 if their signs are dropped.
pub type Bundle {
  pub readonly facing: u64,  // the lines that are in front of the wall
  pub readonly east: Row,
  pub readonly north: Row,
  pub readonly up: Row,
  pub readonly length: Row,
}

pub simd fn Bundle.new(window: Window, patch: Patch) -> Bundle {
  eye = window.eye()
  var east = [F32(0); lanes], north = [F32(0); lanes], up = [F32(0); lanes]
  var length = [F32(0); lanes], ahead = [0; lanes]
  for k in 0..lanes {
    // These can't wrap, since the difference of two coordinates fits.
    x = patch.x[k] -% i32(eye.x)
    y = patch.y[k] -% i32(eye.y)
    z = patch.z[k] -% i32(eye.z)
    ahead[k] = Int(x) * window.facing.east + Int(y) * window.facing.north

    // A line of no length gets NaNs, but it isn't in front of the wall.
    length[k] = F32(x).abs() + F32(y).abs() + F32(z).abs()
    scale = 1.0 / length[k]
    (east[k], north[k], up[k]) = (F32(x) * scale, F32(y) * scale, F32(z) * scale)
  }

  facing = patch.used & masks.bitmask_x64(k => ahead[k] > 0)
  Bundle { facing, east, north, up, length }
}

// One of a box's axes, pointing from its center toward the eye's side.
data Axis { sign: F32, eye: F32, half: F32 }

inline fn Axis.new(eye: Int, half: Int, divisor: Int) -> Axis {
  // The sign has to be exact, because the far face is never tested.
  Axis {
    sign: if eye < 0 { -1.0 } else { 1.0 },
    eye: F32(eye.abs()) / F32(divisor),
    half: F32(half) / 2.0,
  }
}

// A box as it's seen from one eye.
pub type Obstacle { shape: Cuboid, eye: Point, across: Axis, along: Axis, up: Axis }

pub fn Obstacle.new(shape: Cuboid, eye: Point) -> Obstacle {
  Obstacle {
    shape,
    eye,
    across: Axis(shape.across(eye), shape.width, unit),
    along: Axis(shape.along(eye), shape.depth, unit),
    up: Axis(2 * eye.z - shape.base - shape.top, shape.top - shape.base, 2),
  }
}

pub inline fn larger(a: F32, b: F32) -> F32 {
  if a > b { a } else { b }
}

pub inline fn smaller(a: F32, b: F32) -> F32 {
  if a < b { a } else { b }
}

// This is positive if the whole line is outside the axis's near face.
inline fn face_gap(axis: Axis, step: F32, length: F32) -> F32 {
  outside = axis.eye - axis.half
  smaller(outside, length.mul_add(step, outside))
}

// This is positive if the line passes beside the box, when both are seen along the third axis.
inline fn edge_gap(a: Axis, a_step: F32, b: Axis, b_step: F32) -> F32 {
  beside = a.eye.mul_add(b_step, -b.eye * a_step).abs()
  beside - a.half.mul_add(b_step.abs(), b.half * a_step.abs())
}

// Errors are counted here in units of 2^-24. A step along a box's axis is off by at most 6, and an
// Axis by 3 times the `size` below. So an edge's gap is off by at most 11 times `size`, and a
// face's by 20. This allows 64.
const rounding_allowance: F32 = 1.0 / 262_144.0

// Returns the lines that surely hit the box, and those that surely miss it. By the separating axis
// theorem, a line misses a box exactly if one of these six gaps is positive.
simd fn Bundle.settle(self, obstacle: Obstacle) -> (u64, u64) {
  (u, v, w) = (obstacle.across, obstacle.along, obstacle.up)
  sine = F32(obstacle.shape.bearing.east) / F32(unit)
  cosine = F32(obstacle.shape.bearing.north) / F32(unit)
  (u_east, u_north) = (u.sign * cosine, -u.sign * sine)
  (v_east, v_north) = (v.sign * sine, v.sign * cosine)
  size = u.eye + v.eye + w.eye + u.half + v.half + w.half
  doubt = size * rounding_allowance

  var gaps = [F32(0); lanes]
  for k in 0..lanes {
    du = u_east.mul_add(@east[k], u_north * @north[k])
    dv = v_east.mul_add(@east[k], v_north * @north[k])
    dw = w.sign * @up[k]

    // All of the box is nearer than this, so the rest of a long line would only add rounding.
    length = smaller(@length[k], 2.0 * size)
    faces =
      larger(larger(face_gap(u, du, length), face_gap(v, dv, length)), face_gap(w, dw, length))
    edges = larger(larger(edge_gap(u, du, v, dv), edge_gap(u, du, w, dw)), edge_gap(v, dv, w, dw))
    gaps[k] = larger(faces, edges)
  }

  (masks.bitmask_x64(k => gaps[k] < -doubt), masks.bitmask_x64(k => gaps[k] > doubt))
}

// Returns those of the lines `among` that the box blocks.
pub fn Bundle.blocked(self, obstacle: Obstacle, patch: Patch, among: u64) -> u64 {
  (hits, misses) = @settle(obstacle)
  var blocked = among & hits, unsure = among & ~(hits | misses)
  while unsure != 0 {
    k = masks.first_set_bit(unsure)
    if obstacle.shape.blocks(obstacle.eye, patch.point(k)) { blocked |= u64(1) << k }
    unsure = masks.clear_first_set_bit(unsure)
  }

  blocked
}
