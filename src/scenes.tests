// Makes random sites. Everything is on a coarse grid, so lines often graze corners and edges, and
// is then nudged by a centimeter or not at all.
import random
import ./geometry { Cuboid, Direction, Point, Window }
import ./samples { new_year, shore }
import ./site { Block, Target, spread_points }

pub type Maker { rng: random.Rng, step: Int, origin: Int }

// The seed also picks the scale, from a room to half the map.
pub fn Maker.new(seed: u32) -> Maker {
  var maker = Maker { rng: random.new(Int(seed)), step: 1, origin: 0 }
  maker.step = maker.pick([2, 10, 1000, 77_777, 1_000_000, 150_000_000])
  if maker.step <= 1_000_000 { maker.origin = maker.pick([0, 278_000_000, -990_000_000]) }
  maker
}

pub fn Maker.below(edit self, count: Int) -> Int { @rng.below(count) }

pub fn Maker.pick(edit self, choices: [Int]) -> Int { choices[@below(choices.size)] }

fn Maker.place(edit self) -> Int {
  @origin + (@below(11) - 5) * @step + @pick([0, 0, 0, 0, -1, 1])
}

fn Maker.length(edit self) -> Int { 2 * @below(5) * min(@step, 1_000_000) }

fn Maker.direction(edit self) -> Direction {
  any_bearing = @below(360)
  Direction(F64(@pick([0, 90, 180, 270, 45, any_bearing, any_bearing])))
}

pub fn Maker.point(edit self) -> Point { Point { x: @place(), y: @place(), z: @place() } }

// It's the eye that's on the grid.
pub fn Maker.window(edit self) -> Window {
  at = Window { x: @place(), y: @place(), z: @place(), facing: @direction() }
  Window { ..at, x: 2 * at.x - at.eye().x, y: 2 * at.y - at.eye().y }
}

pub fn Maker.cuboid(edit self) -> Cuboid {
  (a, b) = (@place(), @place())
  Cuboid {
    x: @place(),
    y: @place(),
    width: @length(),
    depth: @length(),
    bearing: @direction(),
    base: min(a, b),
    top: max(a, b),
  }
}

// Names and dates are few, so they're often shared, and one name is the target's.
pub fn Maker.block(edit self) -> Block {
  Block {
    building: ["A", "B", "C", "D", "E", "Sea"][@below(6)],
    shape: @cuboid(),
    completion: if @below(4) == 0 { none } else { new_year(2026 + @below(6)) },
  }
}

pub data Scene { windows: List<Window>, target: Target, blocks: List<Block> }

pub fn Maker.scene(edit self, point_count: Int, block_count: Int) -> Scene {
  var windows = List<Window>(), points = List<Point>(), blocks = List<Block>()
  for _ in 0..=@below(3) { windows.push(@window()) }
  for _ in 0..block_count { blocks.push(@block()) }
  match @below(3) {
    0 => points = spread_points(@cuboid(), point_count)
    1 => points = List.filled(point_count, @point())
    else => for _ in 0..point_count { points.push(@point()) }
  }

  Scene { windows, target: Target { ..shore(), points }, blocks }
}

// A tower's windows, a target well away from them, and boxes in between. That's the usual shape of
// a site, which has shortcuts of its own.
pub fn Maker.street(edit self, window_count: Int, point_count: Int, block_count: Int) -> Scene {
  step = min(@step, 1_000_000)
  var street = Maker { rng: random.new(@below(1 << 30)), step, origin: 0 }
  (east, north, ground) = (@pick([0, 4, -3]), @pick([4, -4, 1]), @pick([-5, -5, 0]) * step)
  var windows = List<Window>(), blocks = List<Block>()
  for _ in 0..window_count { windows.push(street.window()) }
  for _ in 0..block_count {
    var block = street.block()
    away = @below(14) * step
    block.shape.x += east * away
    block.shape.y += north * away
    if @below(4) > 0 { block.shape.base = min(block.shape.base, ground) }
    blocks.push(block)
  }

  area = street.cuboid()
  (x, y, top) = (east * 12 * step, north * 12 * step, @pick([area.base, area.top]))
  points =
    spread_points(Cuboid { ..area, x, y, width: area.width * @pick([1, 1, 0]), top }, point_count)
  Scene { windows, target: Target { ..shore(), points }, blocks }
}

pub fn Maker.small_scene(edit self) -> Scene {
  (point_count, block_count) = (@pick([1, 2, 9, 63, 64, 65, 130]), @below(12))
  @scene(point_count, block_count)
}
