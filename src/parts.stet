// A target is made of one or more boxes, which share its points. This places them.
import ./geometry { Cuboid, Point, unit }

pub type PointCount = Int where 1 <= it <= 1_000_000

// Parts of one size have their points at the same depths and heights, so their errors don't cancel
// out. Each needs enough points of its own.
pub fn default_count(parts: Size) -> PointCount { (200 * parts).clamp(1000, 1_000_000) }

// The area of a part's largest face. Times a count of points, it can need more than 64 bits.
fn size_of(part: Cuboid) -> i128 {
  height = part.top - part.base
  i128(max(part.width * part.depth, max(part.width, part.depth) * height))
}

// Each part gets one point, and the rest go by size. Those that rounding down leaves over go to the
// largest remainders.
fn share_points(parts: [Cuboid], count: PointCount) -> List<Int> {
  require 1 <= parts.size <= count

  claim result.size == parts.size and result.sum() == count
  claim every share in result { share >= 1 }

  var sizes = parts.map(part => size_of(part))
  if sizes.all(size => size == 0) { sizes = parts.map(_ => i128(1)) }
  (rest, whole) = (i128(count - parts.size), sizes.sum())
  var shares = sizes.map(size => 1 + Int(rest * size / whole))

  // The sort is stable, so ties go to the earlier row.
  var rows = List.filled_by(parts.size, row => row)
  rows.sort_by(row => -(rest * sizes[row] % whole))
  for row in rows[..count - shares.sum()] { shares[row] += 1 }
  shares
}

// Spreads points evenly through an area, which may be flat in any direction. They take equal steps
// across its width. Along its depth and height they step by irrational shares and wrap around, so
// they never fall in rows that one tower's edge could hide all at once.
pub fn spread_points(area: Cuboid, count: PointCount) -> List<Point> {
  claim result.size == count

  List.filled_by(count, i => {
    across = area.width * (2 * i + 1 - count) / (2 * count)
    along = area.depth * (wrapped_share(i, golden_step) - unit / 2) / unit
    Point {
      x: area.x + (across * area.bearing.north + along * area.bearing.east) / unit,
      y: area.y + (along * area.bearing.north - across * area.bearing.east) / unit,
      z: area.base + (area.top - area.base) * wrapped_share(i, silver_step) / unit,
    }
  })
}

// The golden ratio and the square root of 2, less 1, as shares of `unit`.
const golden_step = 618_033
const silver_step = 414_213

fn wrapped_share(steps: Int, step: Int) -> Int { (unit / 2 + steps * step) % unit }

// The points of each of the first `rows` parts in turn, but for those that an earlier part has.
spec fn counted(parts: [Cuboid], spreads: [List<Point>], rows: Int) -> List<Point> {
  own = spreads.get(rows - 1) else return []
  counted(parts, spreads, rows - 1)
    + own.filter(point => every at, part in parts { at >= rows - 1 or not part.contains(point) })
}

fn without_overlap(parts: [Cuboid], spreads: [List<Point>]) -> List<Point> {
  require spreads.size == parts.size

  // Nothing is counted twice, and nothing else is dropped.
  claim result == counted(parts, spreads, parts.size)

  var points = List<Point>()
  for row, own in spreads {
    points.append(own.filter(point => not parts[..row].any(earlier => earlier.contains(point))))
  }

  points
}

// Spreads each part's share of the points through it, and drops those that an earlier part has.
pub fn points_of(parts: [Cuboid], count: PointCount) -> List<Point> {
  shares = share_points(parts, count)
  without_overlap(parts, List.filled_by(parts.size, row => spread_points(parts[row], shares[row])))
}
