import ./bundle { Patch }
import ./geometry { Window }
import ./samples { north_window, screen, shore }
import ./scenes { Maker }

// Says whether the box is near the whole fan, and lists the bundles that it's near, with one bundle
// for each point.
fn near(window: Window, points: [Point], shape: Cuboid) -> (Bool, List<Int>) {
  fans = Fans(window.eye(), window.facing, points.map(point => Bundle(window, Patch([point]))))
  group = ColumnGroup([shape])
  var bundles = List<Int>()
  fans.each_bundle_near(group.column(0, window.eye()), at => bundles.push(at))
  (fans.boxes_near([group]) == [1], bundles)
}

test "a box that blocks a line is never ruled out" (seed: u32) {
  var maker = Maker(seed), points = List<Point>()
  for _ in 0..=maker.below(20) { points.push(maker.point()) }
  for _ in 0..10 {
    (window, shape) = (maker.window(), maker.cuboid())
    (is_near, bundles) = near(window, points, shape)
    for at, point in points {
      if window.faces(point) and shape.blocks(window.eye(), point) {
        expect is_near and bundles.has(at)
      }
    }
  }
}

// This is where a column has no room to spare, and rounding would decide.
test "a pole whose tip just touches a line is never ruled out" (seed: u32) {
  var maker = Maker(seed)
  for _ in 0..20 {
    (window, tip) = (maker.window(), maker.point())
    pole = Cuboid {
      x: tip.x,
      y: tip.y,
      width: 0,
      depth: 0,
      bearing: window.facing,
      base: tip.z,
      top: tip.z,
    }

    if window.faces(tip) { expect near(window, [tip], pole) == (true, [0]) }
  }
}

test "boxes beside, beyond, behind and below the lines are ruled out" {
  wall = screen("A", 4, 1).shape
  expect near(north_window(0), shore().points, wall) == (true, [4])
  away = each(
    Cuboid { ..wall, x: 6000 },
    Cuboid { ..wall, x: -6000 },
    Cuboid { ..wall, y: 22_000 },
    Cuboid { ..wall, x: 0, y: -600 },
    Cuboid { ..wall, y: 10_000, top: 400 },
  )
  expect near(north_window(0), shore().points, away) == (false, [])
}
