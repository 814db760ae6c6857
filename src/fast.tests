import time
import ./crosscheck { add_view, fast_survey }
import ./geometry { Direction, Point, Window, unit }
import ./plain
import ./samples { new_year, shore }
import ./scenes { Maker, Scene }
import ./site { Block }
import ./view { View }

fn fast_view(scene: Scene, date: time.Date = new_year(2027)) -> View {
  fast_survey(scene.windows, scene.target, scene.blocks, date)
}

fn expect_plain_answer(scene: Scene) {
  expect fast_survey(scene.windows, scene.target, scene.blocks, new_year(2027))
    == plain.survey(scene.windows, scene.target, scene.blocks, new_year(2027))
}

test "every count, name and date is the plain version's" (seed: u32) {
  var maker = Maker(seed)
  expect_plain_answer(maker.small_scene())
}

test "each apartment in a group gets the plain version's counts, names and dates" (seed: u32) {
  var maker = Maker(seed), group = Group(), apartments = List<List<Window>>()
  (size, windows, points) =
    [(1, 70, 3), (group_size, 3, 2), (3, 2, 140), (4, 3, 20)][maker.below(4)]
  scene = maker.street(size * windows, points, 8)
  for own in scene.windows.chunks(windows) {
    apartments.push(own.first_items(windows - maker.below(2)))
    group.add(apartments[group.size])
  }

  city = City(scene.blocks, new_year(2027))
  var surveyor = Surveyor(city)
  names = maker.pick([1, 2, 50])
  var expected = Findings { points }
  for own in apartments {
    add_view(
      edit expected,
      plain.survey(own, scene.target, scene.blocks, new_year(2027)),
      city.catalog,
      names,
    )
  }

  for _ in 0..2 {
    expect surveyor.survey(city, group, Aim(scene.target, city.catalog), names) == expected
  }
}

test "adding a building never improves a view" (seed: u32, year: u8) {
  var maker = Maker(seed), scene = maker.small_scene()
  date = new_year(2026 + year % 7)
  before = fast_view(scene, date)
  scene.blocks.insert(maker.below(scene.blocks.size + 1), maker.block())
  expect fast_view(scene, date).visible <= before.visible
}

test "nothing is seen behind the walls, even in an empty city" (seed: u32) {
  var maker = Maker(seed), scene = maker.scene(100, 0)
  behind = scene.target.points.filter(
    point => scene.windows.all(
      window => (point.x - window.x) * window.facing.east
          + (point.y - window.y) * window.facing.north
        <= 0
    )
  )
  expect fast_view(scene).visible <= 100 - behind.size
  if not behind.is_empty() {
    scene.target.points = behind
    expect fast_view(scene).visible == 0
  }
}

test "the timeline says what a run on a later date will" (seed: u32) {
  var maker = Maker(seed)
  scene = maker.small_scene()
  now = fast_view(scene)
  for year in 2028..=2032 {
    date = new_year(year)
    foretold = now.losses.last_where(loss => loss.date <= date)?.visible else now.visible
    expect fast_view(scene, date).visible == foretold
  }
}

test "a view stays the same without the buildings that aren't named" (seed: u32) {
  var maker = Maker(seed), scene = maker.small_scene()
  end = new_year(2040)
  before = fast_view(scene, end)
  scene.blocks.retain(block => before.obstructions.any(named => named.building == block.building))
  expect fast_view(scene, end) == before
}

test "more boxes than one row holds, and more patches than one sector" {
  var maker = Maker(each(1, 2, 3))
  (point_count, block_count) = each((20, 130), (1100, 3))
  expect_plain_answer(maker.scene(point_count, block_count))
}

test "a box hides a point until the centimeter that takes it off the line" (seed: u32) {
  var maker = Maker(seed)
  for _ in 0..4 {
    call = maker.close_call()
    expect call.shapes.map(shape => shape.blocks(call.windows[0].eye(), call.points[0]))
      == [true, false]
    blocks = List.filled_by(2, i => Block {
      building: "Tower {i}",
      shape: call.shapes[i],
      rise: none,
      completion: none,
    })

    expect_plain_answer(Scene {
      windows: call.windows,
      target: Target { ..shore(), points: call.points },
      blocks,
    })
  }
}

test "a far point is seen only from the centimeter that puts it before the wall" (seed: u32) {
  var maker = Maker(seed)
  facing = Direction(F64(maker.below(36_000)) / 100.0)
  window = Window { x: 0, y: 0, z: 0, facing }
  along = maker.pick([-1, 1]) * maker.below(1 << (20 + maker.below(10)))
  for nudge in -1..=1 {
    point = Point {
      x: window.eye().x + along * facing.north / unit + nudge,
      y: window.eye().y - along * facing.east / unit,
      z: 0,
    }

    scene = Scene { windows: [window], target: Target { ..shore(), points: [point] }, blocks: [] }
    expect fast_view(scene).visible == Int(window.faces(point))
  }
}
