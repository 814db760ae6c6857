import ./crosscheck { add_view, view_of }
import ./plain
import ./samples { new_year, screen }
import ./scenes { Maker }

test "a catalog lists each building and each coming date once, in order" {
  blocks = [screen("B", 0, 1, 2031), screen("A", 0, 1, 2027), screen("B", 0, 1, 2029)]
  catalog = Catalog(blocks, new_year(2027))
  expect catalog.buildings == ["A", "B"]
  expect (catalog.building_number("B"), catalog.building_number("AB")) == (1, none)
  expect (catalog.day(new_year(2031)), catalog.day(new_year(2027))) == (1, none)
}

test "a building that has risen is still due until it's finished" {
  catalog = Catalog([Block { ..screen("A", 0, 1, 2031), rise: new_year(2026) }], new_year(2027))
  expect catalog.dues.get("A") == new_year(2031)
  expect catalog.dates == [new_year(2031)]
}

test "a view that's added comes back the same" (seed: u32) {
  var maker = Maker(seed)
  scene = maker.scene(9, 12)
  seen = plain.survey(scene.windows, scene.target, scene.blocks, new_year(2027))
  catalog = Catalog(scene.blocks, new_year(2027))
  var found = Findings { points: seen.points }
  for _ in 0..2 { add_view(edit found, seen, catalog, 12) }
  expect view_of(found, found.sights[1], catalog) == seen
}
