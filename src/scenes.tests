// Makes random sites. Everything is on a coarse grid, so lines often graze corners and edges, and
// is then nudged by a centimeter or not at all.
import random
import ./geometry { Cuboid, Direction, Point, Window }

pub type Maker { rng: random.Rng, step: Int, origin: Int }

// The seed also picks the scale, from a room to half the map.
pub fn Maker.new(seed: u32) -> Maker {
  var maker = Maker { rng: random.new(Int(seed)), step: 1, origin: 0 }
  maker.step = maker.pick([2, 10, 1000, 77_777, 1_000_000, 150_000_000])
  if maker.step <= 1_000_000 { maker.origin = maker.pick([0, 278_000_000, -990_000_000]) }
  maker
}

pub fn Maker.below(edit self, count: Int) -> Int { @rng.below(count) }

pub fn Maker.pick(edit self, choices: [Int]) -> Int { choices[@below(choices.size)] }

fn Maker.place(edit self) -> Int {
  @origin + (@below(11) - 5) * @step + @pick([0, 0, 0, 0, -1, 1])
}

fn Maker.length(edit self) -> Int { 2 * @below(5) * min(@step, 1_000_000) }

fn Maker.direction(edit self) -> Direction {
  any_bearing = @below(360)
  Direction(F64(@pick([0, 90, 180, 270, 45, any_bearing, any_bearing])))
}

pub fn Maker.point(edit self) -> Point { Point { x: @place(), y: @place(), z: @place() } }

// It's the eye that's on the grid.
pub fn Maker.window(edit self) -> Window {
  at = Window { x: @place(), y: @place(), z: @place(), facing: @direction() }
  Window { ..at, x: 2 * at.x - at.eye().x, y: 2 * at.y - at.eye().y }
}

pub fn Maker.cuboid(edit self) -> Cuboid {
  (a, b) = (@place(), @place())
  Cuboid {
    x: @place(),
    y: @place(),
    width: @length(),
    depth: @length(),
    bearing: @direction(),
    base: min(a, b),
    top: max(a, b),
  }
}
