import ./geometry { Direction }
import ./samples { new_year, screen }

fn area(bearing: F64) -> Cuboid {
  Cuboid {
    x: 700,
    y: -300,
    width: 80_000,
    depth: 20_000,
    bearing: Direction(bearing),
    base: 100,
    top: 9100,
  }
}

expect spread_points(area(40.0), 1) == [Point { x: 700, y: -300, z: 4600 }]

test "points stay in their area, give or take rounding" {
  exact = area(each(0.0, 40.0, 90.0, 227.5))
  roomy = Cuboid { ..exact, width: exact.width + 4, depth: exact.depth + 4 }
  expect spread_points(exact, 1000).all(point => roomy.blocks(point, point))
}

test "each eighth of an area gets its share of points, within 0.5% of them all" {
  (is_east, is_north, is_high) = (each(false, true), each(false, true), each(false, true))
  count = spread_points(area(0.0), 1000)
    .count(p => (p.x > 700, p.y > -300, p.z > 4600) == (is_east, is_north, is_high))
  expect 120 <= count <= 130
}

test "the largest area fits at the edge of the map" {
  (edge, most) = (1_000_000_000, 10_000_000)
  largest = Cuboid {
    ..area(45.0),
    x: edge,
    y: -edge,
    width: most,
    depth: most,
    base: -edge,
    top: edge,
  }

  expect spread_points(largest, 100).size == 100
}

test "a block stands from the date that it rises" {
  expect not screen("A", 0, 1, 2030).stands_on(new_year(2029))
  expect screen("A", 0, 1, 2030).stands_on(new_year(2030))
  expect screen("A", 0, 1).stands_on(new_year(1900))
  expect Block { ..screen("A", 0, 1, 2030), rise: new_year(2029) }.stands_on(new_year(2029))
}
