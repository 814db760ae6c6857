fn at(x: Coordinate, y: Coordinate, z: Coordinate) -> Point { Point { x, y, z } }

// It spans -100 to 100 across, -50 to 50 along, and 0 to 300 up.
fn tower(bearing: F64) -> Cuboid {
  Cuboid { x: 0, y: 0, width: 200, depth: 100, bearing: Direction(bearing), base: 0, top: 300 }
}

expect Direction(0.0) == Direction { east: 0, north: unit }
expect Direction(90.0) == Direction { east: unit, north: 0 }
expect Direction(210.0) == Direction { east: -500_000, north: -866_025 }

test "a quarter turn to the right takes north to east" {
  for tenths in 0..=2700 {
    (before, after) = (Direction(F64(tenths) / 10.0), Direction(F64(tenths + 900) / 10.0))
    expect after == Direction { east: before.north, north: -before.east }
  }
}

test "a box blocks what goes through it, and not what stops short or starts beyond" {
  expect tower(0.0).blocks(at(0, -500, 10), at(0, 500, 10))
  expect tower(0.0).blocks(at(0, 0, 10), at(0, 0, 10))
  expect not tower(0.0).blocks(at(0, -500, 10), at(0, -51, 10))
  expect not tower(0.0).blocks(at(0, 51, 10), at(0, 500, 10))
}

test "touching blocks, and a centimeter's gap doesn't" {
  expect tower(0.0).blocks(at(100, -500, 10), at(100, 500, 10))
  expect not tower(0.0).blocks(at(101, -500, 10), at(101, 500, 10))
  expect tower(0.0).blocks(at(0, -50, 400), at(0, 150, 200))
  expect not tower(0.0).blocks(at(0, -50, 401), at(0, 150, 200))
}

test "a box contains its corners, and nothing a centimeter outside" {
  expect tower(0.0).contains(each(at(100, 50, 300), at(-100, -50, 0)))
  expect not tower(0.0).contains(each(at(-101, 0, 9), at(0, 51, 9), at(0, 0, -1), at(0, 0, 301)))
  expect tower(45.0).contains(at(65, -65, 9)) and not tower(45.0).contains(at(65, 65, 9))
}

test "a bearing turns a box clockwise" {
  // At 45 degrees, its long side runs from northwest to southeast.
  expect tower(45.0).blocks(at(65, -65, 900), at(65, -65, 0))
  expect not tower(45.0).blocks(at(65, 65, 900), at(65, 65, 0))
}

test "a line across the whole map doesn't overflow" {
  far = 1_050_000_000
  expect tower(45.0).blocks(at(-far, -far, -far), at(far, far, far))
  expect not tower(45.0).blocks(at(-far, -far, -far), at(far, far - 1000, far))
}

test "a window faces only what's in front of its wall" {
  window = Window { x: 100, y: 0, z: 50, facing: Direction(90.0) }
  expect window.faces(at(111, 9000, 0))
  expect not window.faces(at(100, 9000, 0))
  expect not window.faces(at(-500, 0, 50))
  expect not tower(0.0).blocks(window.eye(), at(111, 9000, 0))
}
