import ./patches { Patch, Spot }
import ./samples { new_year, screen }
import ./scenes { Maker }

fn city_of(blocks: [Block]) -> City { City(blocks, new_year(2027)) }

test "a box that blocks a line is found, however many levels there are" (seed: u32) {
  var maker = Maker(seed), finder = Finder()
  scene = maker.street(1, 3, maker.pick([0, 1, 16, 17, 17, 40, 270]))
  (city, eye, points) = (city_of(scene.blocks), scene.windows[0].eye(), scene.target.points)
  stand = Stand([Spot(eye)], i32(points.map(point => point.z).min() else 0))
  if maker.below(2) == 0 { finder.narrow_to(city, Beam([Patch(points)], stand), stand) }
  finder.search(city, Beam([Patch(points)], stand), stand)
  expect finder.near.is_sorted()
  for number, box in city.boxes {
    if points.any(point => box.solid.shape().blocks(eye, point)) {
      expect finder.near.has(u32(number))
    }
  }
}

test "accounts come in order of day, after the standing buildings'" {
  city = city_of([screen("A", 0, 1, 2031), screen("B", 0, 1, 2029), screen("B", 0, 1, 2020)])
  expect city.boxes.map(box => box.account) == [1, 3, 5]
  expect city.future_account(5) == Account { building: 0, day: 1, day_account: 4 }
}
