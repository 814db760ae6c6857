import ./geometry { Cuboid, Direction, Point, Window, unit }
import ./patches { Spot }
import ./samples { north_window, screen, shore }
import ./scenes { Maker }

data Setting { stand: Stand, bank: Bank, beam: Beam }

fn Setting.new(windows: [Window], points: [Point]) -> Setting {
  level = points.map(point => point.z).min() else panic("there's a point")
  stand = Stand(windows.map(window => Spot(window.eye())), i32(level))
  var bank = Bank {}
  for number, window in windows { bank.add(number, window, stand) }
  Setting { stand, bank, beam: Beam(points.chunks(lanes).map(few => Patch(few)), stand) }
}

// Returns masks of the windows that the box may touch, and that it covers.
fn Setting.meet(self, shape: Cuboid) -> (u64, u64) {
  var boxes = Boxes {}, gates = Gates(), rights = [F32(0); bank_size]
  boxes.put(0, Solid(shape))
  if (@beam.boxes_near(boxes, @stand, edit gates) & 1) == 0 { return (0, 0) }
  @beam.place_eyes(@bank, edit rights)
  (gates.touched(0, @bank, rights) & @bank.used(), gates.covered(0, @bank, rights) & @bank.used())
}

fn has_bit(mask: u64, bit: Int) -> Bool { ((mask >> bit) & 1) == 1 }

test "a beam is only sure of what's so" (seed: u32, is_street: Bool) {
  var maker = Maker(seed)
  count = maker.pick([1, 2, 20])
  scene = if is_street { maker.street(4, count, 8) } else { maker.scene(count, 8) }
  points = scene.target.points
  setting = Setting(scene.windows, points)
  (some_of, all_of) = setting.beam.facing(setting.bank, setting.stand)
  for w, window in scene.windows {
    if points.any(point => window.faces(point)) { expect has_bit(some_of, w) }
    if has_bit(all_of, w) { expect points.all(point => window.faces(point)) }
  }

  for block in scene.blocks {
    (touched, covered) = setting.meet(block.shape)
    is_behind = is_behind_walls(Solid(block.shape), setting.bank, setting.stand)
    for w, window in scene.windows {
      cut = points.filter(point => block.shape.blocks(window.eye(), point))
      if not cut.is_empty() { expect has_bit(touched, w) }
      if has_bit(covered, w) { expect cut.size == points.size }
      if is_behind { expect not cut.any(point => window.faces(point)) }
    }
  }
}

// This is where a beam has no room to spare, and rounding would decide.
test "a pole whose tip just touches a line is never ruled out" (seed: u32) {
  var maker = Maker(seed)
  for _ in 0..20 {
    (window, tip) = (maker.window(), maker.point())
    pole = Cuboid {
      x: tip.x,
      y: tip.y,
      width: 0,
      depth: 0,
      bearing: window.facing,
      base: tip.z,
      top: tip.z,
    }

    expect Setting([window], [tip]).meet(pole).0 == 1
  }
}

test "boxes beside, beyond, behind and below the lines are ruled out" {
  (wall, setting) = (screen("A", 4, 1).shape, Setting([north_window(0)], shore().points))
  expect setting.meet(wall) == (1, 0)
  away = each(
    Cuboid { ..wall, x: 6000 },
    Cuboid { ..wall, x: -6000 },
    Cuboid { ..wall, y: 22_000 },
    Cuboid { ..wall, x: 0, y: -600 },
    Cuboid { ..wall, y: 10_000, top: 400 },
  )
  expect setting.meet(away) == (0, 0)
}

test "a wall covers the window that it's in front of, and a window's tower is behind it" {
  setting = Setting([north_window(0), north_window(2000)], shore().points)
  shutter = Cuboid { ..screen("A", 0, 2).shape, x: 0, y: 1500 }
  expect setting.meet(shutter) == (0b01, 0b01)
  own = Cuboid { ..shutter, y: -2000, width: 5000, depth: 4000 }
  expect is_behind_walls(Solid(own), setting.bank, setting.stand)
}

test "a far pole that's only just in front of a wall isn't behind it" (seed: u32) {
  var maker = Maker(seed)
  facing = Direction(F64(maker.below(36_000)) / 100.0)
  window = Window { x: 0, y: 0, z: 0, facing }
  setting = Setting([window], shore().points)
  for _ in 0..20 {
    along = maker.below(1 << 30) - (1 << 29)
    x = window.eye().x + along * facing.north / unit
    y = window.eye().y - along * facing.east / unit
    pole = Cuboid { x, y, width: 0, depth: 0, bearing: facing, base: 0, top: 0 }
    expect not (window.faces(Point { x, y, z: 0 })
      and is_behind_walls(Solid(pole), setting.bank, setting.stand))
  }
}
