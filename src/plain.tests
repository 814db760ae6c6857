import ./geometry { Direction }
import ./samples { hides, new_year, north_window, screen, shore }

fn shore_view(blocks: [Block]) -> View {
  survey([north_window(0)], shore(), blocks, new_year(2027))
}

expect shore_view([]) == View { points: 10, facing: 10, visible: 10, obstructions: [], losses: [] }

test "every standing building in the way is named, worst first" {
  seen = shore_view([screen("A", 0, 2), screen("B", 1, 3), screen("Aside", 20, 3)])
  expect seen.visible == 6
  expect seen.obstructions == [hides("B", 3), hides("A", 2)]
}

test "a building of several boxes counts each point once" {
  expect shore_view([screen("A", 0, 2), screen("A", 1, 2)]).obstructions == [hides("A", 3)]
}

test "a landmark doesn't hide itself" { expect shore_view([screen("Sea", 0, 10)]).visible == 10 }

test "a window sees only the half that's in front of its wall" {
  east = Window { ..north_window(0), facing: Direction(90.0) }
  expect survey([east], shore(), [screen("Behind", 0, 5)], new_year(2027))
    == View { points: 10, facing: 5, visible: 5, obstructions: [], losses: [] }
}

test "losses come in order of date, and leave out what's hidden already" {
  seen = shore_view([
    screen("Late", 0, 6, 2031),
    screen("Harmless", 0, 3, 2030),
    screen("Soon", 0, 3, 2029),
    screen("Twin", 2, 2, 2029),
    screen("Today", 0, 1, 2027),
  ])
  expect seen.visible == 9
  expect seen.losses == [
    Loss { date: new_year(2029), visible: 6, obstructions: [hides("Soon", 2), hides("Twin", 2)] },
    Loss { date: new_year(2031), visible: 4, obstructions: [hides("Late", 2)] },
  ]
}

test "a block hides from when it rises, and is due when it's finished" {
  tower = Block { ..screen("Tower", 0, 3, 2031), rise: new_year(2029) }
  expect shore_view([tower]).losses
    == [Loss { date: new_year(2029), visible: 7, obstructions: [hides("Tower", 3)] }]
  expect due_date(Target { ..shore(), name: "Tower" }, [tower], new_year(2030)) == new_year(2031)
}

// A wall right in front of the window at x.
fn shutter(building: Str, x: Int, year: Int) -> Block {
  var block = screen(building, 0, 1, year)
  block.shape.x = x
  block.shape.y = 100
  block
}

test "a point is lost when its last window loses it" {
  blocks = [shutter("First", -3000, 2028), shutter("Second", 3000, 2029)]
  expect survey([north_window(-3000), north_window(3000)], shore(), blocks, new_year(2027)).losses
    == [Loss { date: new_year(2029), visible: 0, obstructions: [hides("Second", 10)] }]
}
