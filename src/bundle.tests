import ./geometry { Direction }
import ./samples { north_window, screen, shore }
import ./scenes { Maker }

fn expect_exact(window: Window, points: [Point], shape: Cuboid) {
  var facing: u64 = 0, blocked: u64 = 0
  for k, point in points {
    if not window.faces(point) { continue }
    facing |= u64(1) << k
    if shape.blocks(window.eye(), point) { blocked |= u64(1) << k }
  }

  patch = Patch(points)
  bundle = Bundle(window, patch)
  expect bundle.facing == facing
  expect bundle.blocked(Obstacle(shape, window.eye()), patch, facing) == blocked
}

test "each lane gives the exact test's answer" (seed: u32) {
  var maker = Maker(seed), points = List<Point>()
  for _ in 0..=maker.below(lanes) { points.push(maker.point()) }
  for _ in 0..20 { expect_exact(maker.window(), points, maker.cuboid()) }
}

test "lines that pass a far corner a centimeter apart are told apart" {
  window = Window { x: 0, y: -10, z: 0, facing: Direction(0.0) }
  shape = Cuboid {
    x: 299_999_001,
    y: 400_001_003,
    width: 2000,
    depth: 2000,
    bearing: Direction(0.0),
    base: -50,
    top: 50,
  }

  points = List.filled_by(lanes, k => Point { x: 600_000_002 + k - 32, y: 800_000_006, z: 0 })
  expect points.count(point => shape.blocks(window.eye(), point)) == 33
  expect_exact(window, points, shape)
}

test "a window's own tower doesn't need the exact test, however far the target is" {
  window = north_window(0)
  own = Cuboid { ..screen("A", 0, 4).shape, x: 0, y: -2000, depth: 4000 }
  (_, misses) =
    Bundle(window, Patch([Point { x: 0, y: 9_000_000, z: 0 }])).settle(Obstacle(own, window.eye()))
  expect (misses & 1) == 1
}

test "ordinary lines don't need the exact test" {
  window = north_window(0)
  bundle = Bundle(window, Patch(shore().points))
  (hits, misses) = bundle.settle(Obstacle(screen("A", 2, 3).shape, window.eye()))
  expect (hits & bundle.facing, misses & bundle.facing) == (0b00000_11100, 0b11111_00011)
}
