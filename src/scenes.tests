// Makes random sites. Everything is on a coarse grid, so lines often graze corners and edges, and
// is then nudged by a centimeter or not at all.
import random
import ./geometry { Cuboid, Direction, Point, Window }
import ./parts { spread_points }
import ./samples { new_year, shore }
import ./site { Block, Target }

pub type Maker { rng: random.Rng, step: Int, origin: Int }

// The seed also picks the scale, from a room to half the map.
pub fn Maker.new(seed: u32) -> Maker {
  var maker = Maker { rng: random.new(Int(seed)), step: 1, origin: 0 }
  maker.step = maker.pick([2, 10, 1000, 77_777, 1_000_000, 150_000_000])
  if maker.step <= 1_000_000 { maker.origin = maker.pick([0, 278_000_000, -990_000_000]) }
  maker
}

pub fn Maker.below(edit self, count: Int) -> Int { @rng.below(count) }

pub fn Maker.pick(edit self, choices: [Int]) -> Int { choices[@below(choices.size)] }

fn Maker.place(edit self) -> Int {
  @origin + (@below(11) - 5) * @step + @pick([0, 0, 0, 0, -1, 1])
}

fn Maker.length(edit self) -> Int { 2 * @below(5) * min(@step, 1_000_000) }

fn Maker.direction(edit self) -> Direction {
  any_bearing = @below(360)
  Direction(F64(@pick([0, 90, 180, 270, 45, any_bearing, any_bearing])))
}

pub fn Maker.point(edit self) -> Point { Point { x: @place(), y: @place(), z: @place() } }

// It's the eye that's on the grid.
pub fn Maker.window(edit self) -> Window {
  at = Window { x: @place(), y: @place(), z: @place(), facing: @direction() }
  Window { ..at, x: 2 * at.x - at.eye().x, y: 2 * at.y - at.eye().y }
}

pub fn Maker.cuboid(edit self) -> Cuboid {
  (a, b) = (@place(), @place())
  Cuboid {
    x: @place(),
    y: @place(),
    width: @length(),
    depth: @length(),
    bearing: @direction(),
    base: min(a, b),
    top: max(a, b),
  }
}

// Names and dates are few, so they're often shared, and one name is the target's. Some blocks are
// finished well after they rise.
pub fn Maker.block(edit self) -> Block {
  (building, shape) = (["A", "B", "C", "D", "E", "Sea"][@below(6)], @cuboid())
  if @below(4) == 0 {
    return Block { building, shape, rise: none, completion: none }
  }

  year = 2026 + @below(6)
  Block { building, shape, rise: new_year(year), completion: new_year(year + @pick([0, 0, 1, 2])) }
}

pub data Scene { windows: List<Window>, target: Target, blocks: List<Block> }

pub fn Maker.scene(edit self, point_count: Int, block_count: Int) -> Scene {
  var windows = List<Window>(), points = List<Point>(), blocks = List<Block>()
  for _ in 0..=@below(3) { windows.push(@window()) }
  for _ in 0..block_count { blocks.push(@block()) }
  match @below(3) {
    0 => points = spread_points(@cuboid(), point_count)
    1 => points = List.filled(point_count, @point())
    else => for _ in 0..point_count { points.push(@point()) }
  }

  Scene { windows, target: Target { ..shore(), points }, blocks }
}

// A tower's windows, a target well away from them, and boxes in between. That's the usual shape of
// a site, which has shortcuts of its own.
pub fn Maker.street(edit self, window_count: Int, point_count: Int, block_count: Int) -> Scene {
  step = min(@step, 1_000_000)
  var street = Maker { rng: random.new(@below(1 << 30)), step, origin: 0 }
  (east, north, ground) = (@pick([0, 4, -3]), @pick([4, -4, 1]), @pick([-5, -5, 0]) * step)
  var windows = List<Window>(), blocks = List<Block>()
  for _ in 0..window_count { windows.push(street.window()) }
  for _ in 0..block_count {
    var block = street.block()
    away = @below(14) * step
    block.shape.x += east * away
    block.shape.y += north * away
    if @below(4) > 0 { block.shape.base = min(block.shape.base, ground) }
    blocks.push(block)
  }

  area = street.cuboid()
  (x, y, top) = (east * 12 * step, north * 12 * step, @pick([area.base, area.top]))
  points =
    spread_points(Cuboid { ..area, x, y, width: area.width * @pick([1, 1, 0]), top }, point_count)
  Scene { windows, target: Target { ..shore(), points }, blocks }
}

pub fn Maker.small_scene(edit self) -> Scene {
  (point_count, block_count) = (@pick([1, 2, 9, 63, 64, 65, 130]), @below(12))
  @scene(point_count, block_count)
}

// Sizes are spread over every scale, and aren't round.
fn Maker.any_size(edit self, most_bits: Int) -> Int { @below(2 << @below(most_bits)) }

fn Maker.within(edit self, reach: Int) -> Int { @below(2 * reach + 1) - reach }

// Two boxes that are a centimeter apart, of which only one blocks the first window's line to the
// first point. This is where rounding would decide.
pub data CloseCall { windows: List<Window>, points: List<Point>, shapes: List<Cuboid> }

pub fn Maker.close_call(edit self) -> CloseCall {
  (reach, spread, rise) = (1 << (12 + @below(17)), @any_size(13), @any_size(28))
  (area, floor) = (@any_size(20), @within(@any_size(28)))
  var windows = List<Window>(), points = List<Point>()
  for _ in 0..=@below(2) {
    windows.push(Window {
      x: @within(spread),
      y: @within(spread),
      z: floor + @within(spread),
      facing: @direction(),
    })
  }

  end = Point { x: @within(reach), y: @within(reach), z: @within(rise) }
  points.push(end)
  for _ in 0..@below(2) {
    points.push(Point {
      x: end.x + @within(area),
      y: end.y + @within(area),
      z: end.z + @within(area),
    })
  }

  (eye, part) = (windows[0].eye(), @below(1001))
  z = eye.z + (end.z - eye.z) * part / 1000
  shape = Cuboid {
    x: eye.x + (end.x - eye.x) * part / 1000,
    y: eye.y + (end.y - eye.y) * part / 1000,
    width: 4 + @any_size(23),
    depth: 4 + @any_size(23),
    bearing: @direction(),
    base: if @below(4) == 0 { z - 1 - @any_size(20) } else { -300_000_000 },
    top: z + 1 + @any_size(24),
  }

  (x, y, up) =
    [(1, 0, 0), (-1, 0, 0), (0, 1, 0), (0, -1, 0), (0, 0, -1), (0, 0, -1), (0, 0, 1)][@below(7)]
  CloseCall { windows, points, shapes: slide_off(shape, Point { x, y, z: up }, eye, end) }
}

// Slides a box off a line, and returns it at the last place where it blocks, and at the next.
fn slide_off(shape: Cuboid, way: Point, from: Point, to: Point) -> List<Cuboid> {
  var on = 0, off = 600_000_000
  while off - on > 1 {
    middle = (on + off) / 2
    if moved(shape, way, middle).blocks(from, to) { on = middle } else { off = middle }
  }

  [moved(shape, way, on), moved(shape, way, off)]
}

fn moved(shape: Cuboid, way: Point, steps: Int) -> Cuboid {
  Cuboid {
    ..shape,
    x: shape.x + way.x * steps,
    y: shape.y + way.y * steps,
    base: shape.base + way.z * steps,
    top: shape.top + way.z * steps,
  }
}
