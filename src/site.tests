import ./geometry { Direction }
import ./samples { new_year, screen }

fn area(bearing: F64) -> Cuboid {
  Cuboid {
    x: 700,
    y: -300,
    width: 80_000,
    depth: 20_000,
    bearing: Direction(bearing),
    base: 100,
    top: 9100,
  }
}

expect spread_points(area(40.0), 1) == [Point { x: 700, y: -300, z: 4600 }]

test "points stay in their area, give or take rounding" {
  exact = area(each(0.0, 40.0, 90.0, 227.5))
  roomy = Cuboid { ..exact, width: exact.width + 4, depth: exact.depth + 4 }
  expect spread_points(exact, 1000).all(point => roomy.blocks(point, point))
}

test "each eighth of an area gets its share of points, within 0.5% of them all" {
  (is_east, is_north, is_high) = (each(false, true), each(false, true), each(false, true))
  count = spread_points(area(0.0), 1000)
    .count(p => (p.x > 700, p.y > -300, p.z > 4600) == (is_east, is_north, is_high))
  expect 120 <= count <= 130
}

test "the largest area fits at the edge of the map" {
  (edge, most) = (1_000_000_000, 10_000_000)
  largest = Cuboid {
    ..area(45.0),
    x: edge,
    y: -edge,
    width: most,
    depth: most,
    base: -edge,
    top: edge,
  }

  expect spread_points(largest, 100).size == 100
}

fn rise_of(completion: Str, early: Months) -> Text? {
  date = time.Date.parse(completion) else panic("that's a date")
  Block("A", area(0.0), date, early).rise.map(rise => "{rise}")
}

test "a block rises on the same day of an earlier month, or on that month's last" {
  expect rise_of("2028-03-31", 0) == "2028-03-31"
  expect rise_of("2028-03-31", 1) == "2028-02-29"
  expect rise_of("2028-03-31", 2) == "2028-01-31"
  expect rise_of("2028-02-29", 2) == "2027-12-29"
  expect rise_of("2028-02-29", 12) == "2027-02-28"
  expect rise_of("2100-03-29", 1) == "2100-02-28"
  expect rise_of("9999-12-31", 120) == "9989-12-31"
}

test "a block with no date, or that rises before the year 0, has always stood" {
  expect Block("A", area(0.0), none, 12).rise is none
  expect rise_of("0001-01-01", 12) == "0000-01-01"
  expect rise_of("0001-01-31", 13) is none
}

test "a block stands from the date that it rises" {
  expect not screen("A", 0, 1, 2030).stands_on(new_year(2029))
  expect screen("A", 0, 1, 2030).stands_on(new_year(2030))
  expect screen("A", 0, 1).stands_on(new_year(1900))
  expect Block { ..screen("A", 0, 1, 2030), rise: new_year(2029) }.stands_on(new_year(2029))
}
