// Points, boxes and sight lines in whole centimeters. Nothing here rounds an answer.

// Directions are vectors of about this length.
pub const unit = 1_000_000

// The difference of two coordinates fits in 32 bits.
pub type Coordinate = Int where -1_050_000_000 <= it <= 1_050_000_000

// A coordinate as staff give it, within 10,000 km of the origin, which suits any map grid. The rest
// of a Coordinate's range is room for what's placed around it.
pub type Position = Int where -1_000_000_000 <= it <= 1_000_000_000
pub type Length = Int where 0 <= it <= 10_000_000
type Component = Int where -unit <= it <= unit

// x is east, y is north and z is up.
pub data Point { x: Coordinate, y: Coordinate, z: Coordinate }

pub type Direction { pub readonly east: Component, pub readonly north: Component }
  where (unit - 1) * (unit - 1) <= east * east + north * north <= (unit + 1) * (unit + 1)

// Takes a compass bearing in degrees, so 0 is north and 90 is east.
pub fn Direction.new(bearing: F64) -> Direction {
  require 0.0 <= bearing <= 360.0

  angle = bearing.to_radians()
  Direction { east: component(angle.sin()), north: component(angle.cos()) }
}

// Puts a direction back together.
pub fn Direction.of_parts(east: Int, north: Int) -> Direction { Direction { east, north } }

fn component(fraction: F64) -> Component {
  (fraction * F64(unit)).round().to_int(-unit, unit) else panic("a sine is from -1 to 1")
}

// An upright box around (x, y). Its depth runs along `bearing`, and its width across that.
pub data Cuboid {
  x: Position,
  y: Position,
  width: Length,
  depth: Length,
  bearing: Direction,
  base: Position,
  top: Position,
} where base <= top, "the top is below the base"

type Measure = Int where -(1 << 53) <= it <= 1 << 53

// How far along a line something is: 0 at its start, and 1 at its end.
pub data Fraction { part: Measure, whole: Measure } where part >= 0, whole > 0

fn Fraction.is_at_most(self, other: Fraction) -> Bool {
  i128(@part) * i128(other.whole) <= i128(other.part) * i128(@whole)
}

fn later(a: Fraction, b: Fraction) -> Fraction {
  if a.is_at_most(b) { b } else { a }
}

type Offset = Int where -(1 << 52) <= it <= 1 << 52

// A line as one axis of a box sees it: it runs from `start` to `end`, and the box from `low` to
// `high`.
data Track { start: Offset, end: Offset, low: Offset, high: Offset }

fn Track.is_inside_at(self, at: Fraction) -> Bool {
  place = i128(@start) * i128(at.whole) + i128(@end - @start) * i128(at.part)
  i128(@low) * i128(at.whole) <= place <= i128(@high) * i128(at.whole)
}

// Returns the first moment that the track is inside, if it ever is.
fn Track.entry(self) -> Fraction {
  if @start < @low and @start < @end {
    return Fraction { part: @low - @start, whole: @end - @start }
  }

  if @start > @high and @start > @end {
    return Fraction { part: @start - @high, whole: @start - @end }
  }

  Fraction { part: 0, whole: 1 }
}

proof fn order_is_transitive(a: Fraction, b: Fraction, c: Fraction) {
  claim if a.is_at_most(b) and b.is_at_most(c) { a.is_at_most(c) }
}

proof fn entry_is_first(track: Track, at: Fraction) {
  require track.is_inside_at(at)

  claim track.entry().is_at_most(at) and track.is_inside_at(track.entry())
}

proof fn stays_inside(track: Track, first: Fraction, between: Fraction, last: Fraction) {
  require track.is_inside_at(first), track.is_inside_at(last)
  require first.is_at_most(between), between.is_at_most(last)

  claim track.is_inside_at(between)
}

// If three tracks are ever inside together, they are when the last of them enters.
proof fn all_inside_at_last_entry(a: Track, b: Track, c: Track, at: Fraction) {
  require a.is_inside_at(at), b.is_inside_at(at), c.is_inside_at(at), at.part <= at.whole

  spec last = later(later(a.entry(), b.entry()), c.entry())
  claim last.part <= last.whole
  claim a.is_inside_at(last) and b.is_inside_at(last) and c.is_inside_at(last)

  entry_is_first(a, at)  // Each track has entered by `at`.
  entry_is_first(b, at)
  entry_is_first(c, at)
  order_is_transitive(a.entry(), later(a.entry(), b.entry()), last)  // a enters by `last`.
  order_is_transitive(b.entry(), later(a.entry(), b.entry()), last)  // So does b.
  stays_inside(a, a.entry(), last, at)                               // a hasn't left by then.
  stays_inside(b, b.entry(), last, at)                               // Nor has b.
  stays_inside(c, c.entry(), last, at)                               // Nor has c.
}

// These two say how far a point is from the center along the box's own axes, times `unit`.
pub fn Cuboid.across(self, point: Point) -> Offset {
  (point.x - @x) * @bearing.north - (point.y - @y) * @bearing.east
}

pub fn Cuboid.along(self, point: Point) -> Offset {
  (point.x - @x) * @bearing.east + (point.y - @y) * @bearing.north
}

fn Cuboid.tracks(self, from: Point, to: Point) -> (Track, Track, Track) {
  (side, front) = (@width * (unit / 2), @depth * (unit / 2))
  (
    Track { start: @across(from), end: @across(to), low: -side, high: side },
    Track { start: @along(from), end: @along(to), low: -front, high: front },
    Track { start: from.z, end: to.z, low: @base, high: @top },
  )
}

// Says whether the box holds the point that's `at` of the way from `from` to `to`.
pub spec fn Cuboid.holds(self, from: Point, to: Point, at: Fraction) -> Bool {
  // These are the point's coordinates times `at.whole`, from the box's center.
  x = (from.x - @x) * at.whole + (to.x - from.x) * at.part
  y = (from.y - @y) * at.whole + (to.y - from.y) * at.part
  z = from.z * at.whole + (to.z - from.z) * at.part
  across = x * @bearing.north - y * @bearing.east
  along = x * @bearing.east + y * @bearing.north
  at.part <= at.whole
    and -@width * unit * at.whole <= 2 * across <= @width * unit * at.whole
    and -@depth * unit * at.whole <= 2 * along <= @depth * unit * at.whole
    and @base * at.whole <= z <= @top * at.whole
}

// Says whether the point is in the box or on it.
pub fn Cuboid.contains(self, point: Point) -> Bool {
  claim result == @holds(point, point, Fraction { part: 0, whole: 1 })

  @across(point).abs() <= @width * (unit / 2)
    and @along(point).abs() <= @depth * (unit / 2)
    and @base <= point.z <= @top
}

// Touching counts, so no line slips through the seam between two boxes that meet.
pub fn Cuboid.blocks(self, from: Point, to: Point) -> Bool {
  claim if result {
    any t: Fraction { @holds(from, to, t) }
  }

  claim every t: Fraction {
    if @holds(from, to, t) { result }
  }

  (across, along, up) = @tracks(from, to)
  at = later(later(across.entry(), along.entry()), up.entry())
  prove every t: Fraction {
    if @holds(from, to, t) {
      at.part <= at.whole
        and across.is_inside_at(at)
        and along.is_inside_at(at)
        and up.is_inside_at(at)
    }
  } by {
    prove across.is_inside_at(t) and along.is_inside_at(t) and up.is_inside_at(t)
    all_inside_at_last_entry(across, along, up, t)
  }

  at.part <= at.whole and across.is_inside_at(at) and along.is_inside_at(at) and up.is_inside_at(at)
}

// Sight lines start this far outside the glass, so that a window isn't hidden by its own tower when
// rounding has put it just inside.
const eye_gap = 10

// The window's wall is the upright plane through it that's square to `facing`.
pub data Window { x: Position, y: Position, z: Position, facing: Direction }

pub fn Window.eye(self) -> Point {
  // Every rule and both surveys start their lines here, so none of them could tell if it strayed.
  claim result.z == @z and (result.x - @x).abs() <= 10 and (result.y - @y).abs() <= 10
  claim not @has_behind_wall(result)

  Point { x: @x + @facing.east * eye_gap / unit, y: @y + @facing.north * eye_gap / unit, z: @z }
}

// How far a point is in front of the wall, times `unit`.
pub spec fn Window.ahead_of_wall(self, point: Point) -> Int {
  (point.x - @x) * @facing.east + (point.y - @y) * @facing.north
}

pub spec fn Window.has_behind_wall(self, point: Point) -> Bool { @ahead_of_wall(point) <= 0 }

pub fn Window.faces(self, point: Point) -> Bool {
  claim if @has_behind_wall(point) { not result }
  claim if @ahead_of_wall(point) <= (eye_gap - 2) * unit { not result }
  claim if @ahead_of_wall(point) > (eye_gap + 1) * unit { result }

  eye = @eye()
  (point.x - eye.x) * @facing.east + (point.y - eye.y) * @facing.north > 0
}
