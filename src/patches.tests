import ./scenes { Maker }

fn points_in(patches: [Patch]) -> List<Point> {
  var points = List<Point>()
  for patch in patches { rows.each_bit(patch.used, k => points.push(patch.point(k))) }
  points
}

fn in_order(points: [Point]) -> List<Point> { points.sorted_by(p => (p.x, p.y, p.z)) }

test "an arrangement has each point once, whatever it held before" (seed: u32) {
  var maker = Maker(seed), arrangement = Arrangement()
  for _ in 0..3 {
    points = maker.scene(maker.pick([1, 15, 16, 17, 100]), 0).target.points
    arrangement.arrange(Cloud(points), Spot(maker.point()))
    expect in_order(points_in(arrangement.patches)) == in_order(points)
  }
}

test "a flat cloud is cut into strips from left to right" {
  points = List.filled_by(64, i => Point { x: (i * 27) % 64 * 100, y: 900_000, z: 0 })
  var arrangement = Arrangement()
  arrangement.arrange(Cloud(points), Spot { x: 0, y: 0, z: 10 })
  expect points_in(arrangement.patches).map(point => point.x / 1600).is_sorted()
}

test "a patch knows which of its points a window faces" (seed: u32) {
  var maker = Maker(seed)
  points = maker.scene(1 + maker.below(lanes), 0).target.points
  window = maker.window()
  var faced: u16 = 0
  for k, point in points { faced |= u16(Int(window.faces(point)) << k) }
  expect Patch(points).faced_by(window) == faced
}
