import ./geometry { Point, Window }
import ./samples { north_window, screen, shore }
import ./scenes { Maker }

// Checks every line against the exact test, and says whether any needed it.
fn expect_exact(windows: [Window], points: [Point], shape: Cuboid, is_ahead: Bool) -> Bool {
  stand = Stand(windows.map(window => Spot(window.eye())), i32(points[0].z))
  var bank = Bank {}, shadow = Shadow(), hits = Hits {}
  for number, window in windows { bank.add(number, window, stand) }
  patch = Patch(points)
  var boxes = Boxes {}, frames = Frames()
  boxes.put(5, Solid(shape))
  frames.set(boxes, patch, stand)
  shadow.cast(boxes, frames, 5, patch, bank, bank.used(), is_ahead, edit hits)
  (eyes, wanted) = (windows.map(window => Spot(window.eye())), [patch.used; bank_size])
  in_doubt = bank.used() & hits.in_doubt(wanted)
  hits.settle(Solid(shape), patch, bank, eyes, in_doubt, wanted)
  for w, window in windows {
    var blocked: u16 = 0
    for k, point in points { blocked |= u16(Int(shape.blocks(window.eye(), point)) << k) }
    expect (hits.sure[w] & patch.used) == blocked
  }

  in_doubt != 0
}

test "a solid gives its cuboid back" (seed: u32, hundredths: u16, width: u32) {
  var maker = Maker(seed)
  bearing = Direction(F64(hundredths % 36_001) / 100.0)
  shape = Cuboid { ..maker.cuboid(), width: 10_000_000 - width % 10_000_001, bearing }
  expect Solid(shape).shape() == shape
}

test "each lane gives the exact test's answer" (seed: u32) {
  var maker = Maker(seed), points = List<Point>(), windows = List<Window>()
  for _ in 0..=maker.below(lanes) { points.push(maker.point()) }
  for _ in 0..maker.pick([1, 3, 17]) { windows.push(maker.window()) }
  for _ in 0..6 { _ = expect_exact(windows, points, maker.cuboid(), false) }
}

// The lines go through a corner of the box's top, give or take a centimeter or two.
test "an outline gives the exact test's answer for lines that graze it" (seed: u32) {
  var maker = Maker(seed)
  scale = maker.pick([100, 7001, 1_000_003, 90_000_007])
  (longest, any_bearing) = (min(scale, 1_000_000), maker.below(360))
  shape = Cuboid {
    x: maker.below(maker.pick([scale, longest / 4])),
    y: 3 * scale,
    width: maker.below(longest),
    depth: maker.below(longest),
    bearing: Direction(F64(maker.pick([0, 90, 180, 270, any_bearing, any_bearing, any_bearing]))),
    base: -1_000_000_000,
    top: maker.below(2 * scale) - scale,
  }

  windows = List.filled_by(3, i => Window { x: i, y: -10, z: 0, facing: Direction(0.0) })
  for (across, along) in [(1, 1), (1, -1), (-1, 1), (-1, -1)] {
    (u, v, turn) = (across * shape.width, along * shape.depth, shape.bearing)
    var points = List<Point>()
    for _ in 0..lanes {
      points.push(Point {
        x: 2 * shape.x + (u * turn.north + v * turn.east) / unit + maker.below(5) - 2,
        y: 2 * shape.y + (v * turn.north - u * turn.east) / unit,
        z: 2 * shape.top + maker.pick([-2, -1, 0, 0, 1, 2, -scale]),
      })
    }

    _ = expect_exact(windows, points, shape, true)
  }
}

test "lines that pass a far corner a centimeter apart are told apart" {
  window = Window { x: 0, y: -10, z: 0, facing: Direction(0.0) }
  shape = Cuboid {
    x: 299_999_001,
    y: 400_001_003,
    width: 2000,
    depth: 2000,
    bearing: Direction(0.0),
    base: -50,
    top: 50,
  }

  points = List.filled_by(lanes, k => Point { x: 600_000_002 + k - 8, y: 800_000_006, z: 0 })
  expect points.count(point => shape.blocks(window.eye(), point)) == 9
  expect expect_exact([window], points, shape, each(false, true))
}

test "ordinary lines don't need the exact test" {
  shape = Cuboid { ..screen("A", 2, 3).shape, y: 15_000, bearing: Direction(each(0.0, 40.0)) }
  expect not expect_exact([north_window(0)], shore().points, shape, each(false, true))
}

test "every part of a direction survives being an F32" {
  for part in 0..=unit {
    expect nearest(F64(F32(part) / F32(unit)) * F64(unit)) == part
  }
}

// The box is so large that an F32 can't tell which side of its faces these points are on.
test "an outline gives the exact test's answer for a point at the box's corner" (seed: u32) {
  var maker = Maker(seed)
  turn = Direction(F64(maker.below(36_000)) / 100.0)
  (width, depth) = (10_000_000 - maker.below(1000), 10_000_000 - maker.below(1000))
  shape = Cuboid {
    x: 0,
    y: 30_000_000,
    width,
    depth,
    bearing: turn,
    base: -1_000_000_000,
    top: 1_000_000,
  }

  for (u, v) in [(width, depth), (width, -depth), (-width, depth), (-width, -depth)] {
    x = (u * turn.north + v * turn.east) / (2 * unit)
    y = shape.y + (v * turn.north - u * turn.east) / (2 * unit)
    for nudge in 0..9 {
      point = Point { x: x + nudge % 3 - 1, y: y + nudge / 3 - 1, z: 0 }
      _ = expect_exact([north_window(0)], [point], shape, true)
    }
  }
}

// The lines run almost along a long box's side, and end at its far corner. Whether they clip it
// depends on a part of a centimeter, which is what the margin in `outline_at_corner` is for.
test "an outline gives the exact test's answer for lines along the box's side" (seed: u32) {
  var maker = Maker(seed)
  turn = Direction(F64(maker.below(36_000)) / 100.0)
  (width, depth) = (2 * maker.below(5000), 10_000_000 - 2 * maker.below(1_000_000))
  shape = Cuboid { x: 0, y: 0, width, depth, bearing: turn, base: -100, top: 100 }
  beside = on_axes(turn, width / 2 + 1000 + maker.below(10_000), -depth)
  window = Window { x: beside.x, y: beside.y, z: 0, facing: turn }
  for past in 1..20 {
    _ = expect_exact([window], [on_axes(turn, width / 2, depth / 2 + past)], shape, true)
  }
}

fn on_axes(turn: Direction, across: Int, along: Int) -> Point {
  Point {
    x: (across * turn.north + along * turn.east) / unit,
    y: (along * turn.north - across * turn.east) / unit,
    z: 0,
  }
}
