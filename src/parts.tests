import ./geometry { Direction }
import ./scenes { Maker }

fn box(width: Int, depth: Int, height: Int = 0) -> Cuboid {
  Cuboid { x: 0, y: 0, width, depth, bearing: Direction(0.0), base: 0, top: height }
}

test default_count {
  1      => 1000
  5      => 1000
  6      => 1200
  4999   => 999_800
  5000   => 1_000_000
  70_000 => 1_000_000
}

test "a part's size is the product of its two greatest lengths" {
  expect size_of(each(box(2, 3, 5), box(2, 5, 3), box(3, 5, 2), box(5, 0, 3))) == 15
  expect size_of(each(box(9, 0), box(0, 0, 9))) == 0
}

expect share_points([box(5, 5)], 1000) == [1000]
expect share_points([box(100, 100), box(1, 1)], 2) == [1, 1]
expect share_points([box(1, 1), box(3, 1)], 10) == [3, 7]
expect share_points([box(9, 0), box(1, 1)], 10) == [1, 9]

test "points that are left over go to the largest remainders, and then to the earlier rows" {
  expect share_points([box(6, 1), box(1, 1), box(3, 1)], 5) == [2, 1, 2]
  expect share_points([box(1, 1), box(1, 1), box(1, 1)], 8) == [3, 3, 2]
  expect share_points([box(1, 1), box(3, 1)], 4) == [2, 2]
}

test "parts that all have no size count as equal" {
  expect share_points([box(0, 0), box(900, 0), box(0, 0, 5)], 10) == [4, 3, 3]
}

test "the largest parts share the most points exactly" {
  largest = Cuboid { ..box(10_000_000, 0, 1_000_000_000), base: -1_000_000_000 }
  lower = Cuboid { ..largest, top: largest.top - 1 }
  expect share_points([lower, largest], 999_999) == [499_999, 500_000]
  expect share_points(List.filled(500, largest), 1_000_000) == List.filled(500, 2000)
}

// Gives the points out one at a time, each to the first of the parts that are owed the most.
fn dealt_shares(parts: [Cuboid], count: Int) -> List<Int> {
  var sizes = parts.map(part => {
    lengths = [part.width, part.depth, part.top - part.base].sorted()
    i128(lengths[1] * lengths[2])
  })

  if sizes.sum() == 0 { sizes = List.filled(parts.size, i128(1)) }
  var shares = List.filled(parts.size, 1), owed = sizes.map(size => size * (count - parts.size))
  for _ in parts.size..count {
    next = owed.find_min_by(debt => -debt) else panic("there's a part")
    shares[next] += 1
    owed[next] -= sizes.sum()
  }

  shares
}

test "shares are those of dealing the points out one by one" (seed: u32) {
  var maker = Maker(seed), parts = List<Cuboid>()
  for _ in 0..maker.pick([1, 2, 3, 7, 40]) { parts.push(maker.cuboid()) }
  count = parts.size + maker.below(60)
  expect share_points(parts, count) == dealt_shares(parts, count)
}

fn area(bearing: F64) -> Cuboid {
  Cuboid {
    x: 700,
    y: -300,
    width: 80_000,
    depth: 20_000,
    bearing: Direction(bearing),
    base: 100,
    top: 9100,
  }
}

expect spread_points(area(40.0), 1) == [Point { x: 700, y: -300, z: 4600 }]

test "points stay in their area, give or take rounding" {
  exact = area(each(0.0, 40.0, 90.0, 227.5))
  roomy = Cuboid { ..exact, width: exact.width + 4, depth: exact.depth + 4 }
  expect spread_points(exact, 1000).all(point => roomy.blocks(point, point))
}

test "each eighth of an area gets its share of points, within 0.5% of them all" {
  (is_east, is_north, is_high) = (each(false, true), each(false, true), each(false, true))
  count = spread_points(area(0.0), 1000)
    .count(p => (p.x > 700, p.y > -300, p.z > 4600) == (is_east, is_north, is_high))
  expect 120 <= count <= 130
}

test "the largest area fits at the edge of the map" {
  (edge, most) = (1_000_000_000, 10_000_000)
  largest = Cuboid {
    ..area(45.0),
    x: edge,
    y: -edge,
    width: most,
    depth: most,
    base: -edge,
    top: edge,
  }

  expect spread_points(largest, 100).size == 100
}

test "a point on the edge of an earlier part is dropped, and not replaced" {
  // The second part's points are at x = 100, 200 and 300.
  second = Cuboid { ..box(300, 0), x: 200 }
  expect points_of([box(200, 0), second], 6).map(point => point.x) == [-66, 0, 66, 200, 300]
  expect points_of([box(198, 0), second], 6).size == 6
}

test "a part that's inside an earlier one adds nothing, but one around it does" {
  (large, small) = (box(2000, 2000), box(1000, 1000))
  expect points_of([large, small], 102) == spread_points(large, 81)
  expect points_of([small, large], 102).size > 21
}

test "each part keeps just its points that touch no earlier part" (seed: u32) {
  var maker = Maker(seed), parts = List<Cuboid>(), expected = List<Point>()
  for _ in 0..maker.pick([1, 2, 5, 12]) { parts.push(maker.cuboid()) }
  count = parts.size + maker.below(60)
  for row, share in dealt_shares(parts, count) {
    for point in spread_points(parts[row], share) {
      if not parts[..row].any(earlier => earlier.blocks(point, point)) { expected.push(point) }
    }
  }

  expect points_of(parts, count) == expected
}
