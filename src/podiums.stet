// Extends each box down through the one that it stands on, as a tower does on its podium. Together
// they fill the same space, and a box that no line can pass under is quicker to test.
import ./geometry { Cuboid, Direction, Fraction, Point, unit }

spec fn is_blocked(shapes: [Cuboid], from: Point, to: Point) -> Bool {
  any i in 0..shapes.size { shapes[i].blocks(from, to) }
}

pub fn grounded(take shapes: List<Cuboid>) -> List<Cuboid> {
  claim every from: Point {
    every to: Point {
      is_blocked(result, from, to) == is_blocked(old shapes, from, to)
    }
  }

  shapes.sort_by(shape => shape.base)
  spec sorted = shapes
  for i in 1..shapes.size {
    invariant shapes.size == sorted.size
    invariant every from: Point {
      every to: Point { is_blocked(shapes, from, to) == is_blocked(sorted, from, to) }
    }

    if stands_on(shapes[i], shapes[i - 1]) {
      spec before = shapes
      shapes[i].base = shapes[i - 1].base
      prove every from: Point {
        every to: Point { is_blocked(shapes, from, to) == is_blocked(before, from, to) }
      } by {
        blocks_the_same(before[i], before[i - 1], shapes[i], from, to)
        prove shapes[i - 1] == before[i - 1]
      }
    }
  }

  shapes
}

// Says whether one box's base is wholly on or inside the other.
fn stands_on(upper: Cuboid, lower: Cuboid) -> Bool {
  claim result == is_on(upper, lower)

  (a, b) = (upper.bearing, lower.bearing)
  (square, straight, askew) = (i128(dot(a, a)), i128(dot(a, b).abs()), i128(cross(a, b).abs()))
  (width, depth) = (i128(upper.width * unit), i128(upper.depth * unit))
  center = Point { x: upper.x, y: upper.y, z: 0 }
  room_across = i128(lower.width * unit - 2 * lower.across(center).abs())
  room_along = i128(lower.depth * unit - 2 * lower.along(center).abs())
  lower.base <= upper.base <= lower.top
    and width * straight + depth * askew <= room_across * square
    and depth * straight + width * askew <= room_along * square
}

fn dot(a: Direction, b: Direction) -> Int { a.east * b.east + a.north * b.north }

fn cross(a: Direction, b: Direction) -> Int { a.east * b.north - a.north * b.east }

spec fn magnitude(n: Int) -> Int {
  if n < 0 { -n } else { n }
}

// One axis of the lower box. `square` times a step along it is `straight` times the step along one
// of the upper box's axes, plus `askew` times that along the other.
spec data Axis { square: Int, straight: Int, askew: Int, center: Int, length: Int }

spec fn Axis.fits(self, first: Int, second: Int) -> Bool {
  first * magnitude(@straight) + second * magnitude(@askew)
    <= (@length - 2 * magnitude(@center)) * @square
}

spec fn axes(upper: Cuboid, lower: Cuboid) -> (Axis, Axis) {
  (a, b, center) = (upper.bearing, lower.bearing, Point { x: upper.x, y: upper.y, z: 0 })
  (square, straight, askew) = (dot(a, a), dot(a, b), cross(a, b))
  (
    Axis { square, straight, askew, center: lower.across(center), length: lower.width * unit },
    Axis {
      square,
      straight,
      askew: -askew,
      center: lower.along(center),
      length: lower.depth * unit,
    },
  )
}

spec fn is_on(upper: Cuboid, lower: Cuboid) -> Bool {
  (across, along) = axes(upper, lower)
  lower.base <= upper.base <= lower.top
    and across.fits(upper.width * unit, upper.depth * unit)
    and along.fits(upper.depth * unit, upper.width * unit)
}

proof fn product_is_bounded(n: Int, bound: Int, factor: Int) {
  require -bound <= n <= bound

  claim -bound * magnitude(factor) <= n * factor <= bound * magnitude(factor)
}

proof fn scaling_keeps_sign(a: Int, b: Int, factor: Int) {
  require factor > 0

  claim (a <= b) == (a * factor <= b * factor)
}

// A place that's at `u` and `v` inside the upper box is within the lower one's axis.
proof fn stays_on_axis(axis: Axis, first: Int, second: Int, whole: Int, u: Int, v: Int, step: Int) {
  require axis.square > 0, whole > 0, axis.fits(first, second)
  require -first * whole <= 2 * u <= first * whole, -second * whole <= 2 * v <= second * whole
  require step * axis.square == u * axis.straight + v * axis.askew

  claim -axis.length * whole <= 2 * (axis.center * whole + step) <= axis.length * whole

  room = axis.length - 2 * magnitude(axis.center)
  reach = first * magnitude(axis.straight) + second * magnitude(axis.askew)

  // The step is within the upper box's reach, and that fits in the room that the lower one has.
  product_is_bounded(2 * u, first * whole, axis.straight)
  product_is_bounded(2 * v, second * whole, axis.askew)
  product_is_bounded(whole, whole, axis.center)
  prove -reach * whole <= 2 * step * axis.square <= reach * whole
  scaling_keeps_sign(reach, room * axis.square, whole)
  scaling_keeps_sign(2 * step, room * whole, axis.square)
  scaling_keeps_sign(-2 * step, room * whole, axis.square)
  prove -room * whole <= 2 * step <= room * whole
}

proof fn holds_no_more(
  upper: Cuboid,
  lower: Cuboid,
  extended: Cuboid,
  from: Point,
  to: Point,
  at: Fraction,
) {
  require is_on(upper, lower), extended == Cuboid { ..upper, base: lower.base }
  require extended.holds(from, to, at)

  claim upper.holds(from, to, at) or lower.holds(from, to, at)

  (a, b) = (upper.bearing, lower.bearing)
  (across, along) = axes(upper, lower)
  (width, depth) = (upper.width * unit, upper.depth * unit)
  x = (from.x - upper.x) * at.whole + (to.x - from.x) * at.part
  y = (from.y - upper.y) * at.whole + (to.y - from.y) * at.part
  (u, v) = (x * a.north - y * a.east, x * a.east + y * a.north)
  stays_on_axis(across, width, depth, at.whole, u, v, x * b.north - y * b.east)
  stays_on_axis(along, depth, width, at.whole, v, u, x * b.east + y * b.north)
}

proof fn blocks_the_same(upper: Cuboid, lower: Cuboid, extended: Cuboid, from: Point, to: Point) {
  require is_on(upper, lower), extended == Cuboid { ..upper, base: lower.base }

  claim if upper.blocks(from, to) { extended.blocks(from, to) }
  claim if extended.blocks(from, to) { upper.blocks(from, to) or lower.blocks(from, to) }

  prove every at: Fraction {
    if upper.holds(from, to, at) { extended.holds(from, to, at) }
  }

  prove every at: Fraction {
    if extended.holds(from, to, at) { upper.holds(from, to, at) or lower.holds(from, to, at) }
  } by {
    holds_no_more(upper, lower, extended, from, to, at)
  }
}
