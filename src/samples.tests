// Short ways to write a site in tests. Lengths are in centimeters.
import time
import ./geometry { Cuboid, Direction, Point, Position, Window }
import ./labels { Grades, Label }
import ./site { Block, Target }
import ./view { Obstruction }

pub const window_header = "apartment,x,y,z,facing\n"
pub const target_header = "target,x,y,width,depth,bearing,base,top,label,threshold\n"
pub const building_header = "building,x,y,width,depth,bearing,base,top,completion\n"

pub fn new_year(year: Int) -> time.Date { time.Date.of(year, 1, 1) else panic("that's a date") }

pub fn north_window(x: Position) -> Window { Window { x, y: 0, z: 1000, facing: Direction(0.0) } }

pub fn grades_of(labels: [Label]) -> Grades {
  var grades = Grades(labels[0])
  for label in labels[1..] {
    grades.add(label) catch _ { panic("a test's grades differ") }
  }

  grades
}

// Ten points in a row, 200 m to the north, at x = -4500, -3500, ... 4500.
pub fn shore() -> Target {
  Target {
    name: "Sea",
    parts: [
      Cuboid { x: 0, y: 20_000, width: 10_000, depth: 0, bearing: Direction(0.0), base: 0, top: 0 },
    ],
    points: List.filled_by(10, i => Point { x: i * 1000 - 4500, y: 20_000, z: 0 }),
    grades: Grades(Label { text: "Sea view", threshold: 50 }),
  }
}

// A thin wall just before the shore, which hides `count` of its points, starting with `first`.
pub fn screen(building: Str, first: Int, count: Int, year: Int? = none) -> Block {
  shape = Cuboid {
    x: first * 1000 + count * 500 - 5000,
    y: 19_900,
    width: count * 1000,
    depth: 10,
    bearing: Direction(0.0),
    base: 0,
    top: 5000,
  }

  completion = year.map(number => new_year(number))
  Block { building, shape, rise: completion, completion }
}

pub fn hides(building: Str, hidden: Int) -> Obstruction { Obstruction { building, hidden } }
