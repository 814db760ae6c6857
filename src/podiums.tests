import ./samples { screen }
import ./scenes { Maker }

test "a tower is extended through its podium only if it stands wholly on it" {
  podium = Cuboid { ..screen("A", 0, 6).shape, depth: 6000, top: 1200 }
  tower = Cuboid { ..podium, width: 5000, depth: 5000, base: 1200, top: 9000 }
  on = each(tower, Cuboid { ..tower, width: 6000 }, Cuboid { ..tower, bearing: Direction(10.0) })
  expect grounded([on, podium]) == [podium, Cuboid { ..on, base: 0 }]
  off = each(
    Cuboid { ..tower, base: 1201 },
    Cuboid { ..tower, x: tower.x + 501 },
    Cuboid { ..tower, y: tower.y - 501 },
    Cuboid { ..tower, bearing: Direction(20.0) },
  )
  expect grounded([off, podium]) == [podium, off]
}

test "extending boxes hides nothing more" (seed: u32) {
  var maker = Maker(seed)
  first = maker.cuboid()
  shapes: List<Cuboid> = [
    first,
    Cuboid { ..maker.cuboid(), x: first.x, y: first.y },
    maker.cuboid(),
  ]
  extended = grounded(shapes)
  for _ in 0..30 {
    (from, to) = (maker.point(), maker.point())
    expect extended.any(shape => shape.blocks(from, to))
      == shapes.any(shape => shape.blocks(from, to))
  }
}
