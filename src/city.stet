// The boxes, arranged so that those near a beam are quick to find.
import time
import ./beam { Beam, Discs }
import ./crowd { Stand }
import ./findings { Catalog }
import ./geometry { Cuboid }
import ./podiums { grounded }
import ./rows { each_bit, lanes }
import ./shadow { Solid }
import ./site { Block }

// Points are counted by account. A building's standing boxes share the account that has its number.
// After those, each day has an account for all that it takes away, and then one for each building
// that goes up on it.
pub data Account { building: u32, day: u32, day_account: u32 }

// One of a building's boxes, as the fast survey tests it.
pub data CityBox { solid: Solid, account: u32, building: u32 }

pub type City {
  pub readonly catalog: Catalog,
  pub readonly boxes: List<CityBox>,  // Those with one account are together.
  future: List<Account>,
  // The first has a disc for each box, and the rest for each row below.
  levels: List<List<Discs>>,
}

pub fn City.new(blocks: [Block], today: time.Date) -> City {
  catalog = Catalog(blocks, today)
  var entries = entries_for(blocks, catalog)
  entries.sort_by_int(entry => (Int(entry.rise) << 32) + entry.building)
  var future = List<Account>(), day_account: u32 = 0
  var placed = List<(Int, CityBox)>()
  placed.reserve_exact(blocks.size)
  map = Map2d(blocks)
  for lot in entries.chunks_by(entry => (entry.rise, entry.building)) {
    (building, rise) = (lot[0].building, lot[0].rise)
    var account = building
    if rise > 0 {
      day = rise - 1
      if future.last()?.day != day {
        day_account = u32(catalog.buildings.size + future.size)
        future.push(Account { building, day, day_account })
      }

      account = u32(catalog.buildings.size + future.size)
      future.push(Account { building, day, day_account })
    }

    place = map.place(blocks[lot[0].block].shape)
    for shape in grounded(lot.map(entry => blocks[entry.block].shape)) {
      placed.push((place, CityBox { solid: Solid(shape), account, building }))
    }
  }

  placed.sort_by_int(item => item.0)
  boxes = placed.map(item => item.1)
  City { catalog, levels: levels_over(boxes), boxes, future }
}

// `rise` is 0 for a box that stands already, and otherwise one more than the day that it rises.
data Entry { block: u32, building: u32, rise: u32 }

fn entries_for(blocks: [Block], catalog: Catalog) -> List<Entry> {
  proved require every block in blocks { catalog.buildings.has(block.building) }

  var entries = List<Entry>()
  for at, block in blocks { entries.push(Entry(block, at, catalog)) }
  entries
}

fn Entry.new(block: Block, at: Size, catalog: Catalog) -> Entry {
  proved require catalog.buildings.has(block.building)
  claim catalog.buildings.get(result.building) == block.building
  claim (result.rise > 0) == (block.rise is some(date) and catalog.dates.has(date))
  claim if result.rise > 0 {
    block.rise is some(date) and catalog.dates.get(Int(result.rise) - 1) == date
  }

  prove catalog.building_number(block.building) is not none  // So the next line can't panic.
  building = catalog.building_number(block.building) else panic("the catalog has every building")
  day = if block.rise is some(date) { catalog.day(date) } else { none }
  Entry { block: u32(at), building: u32(building), rise: u32(day.map(number => number + 1) else 0) }
}

pub fn City.account_count(self) -> Size { @catalog.buildings.size + @future.size }

pub inline fn City.is_standing(self, account: u32) -> Bool { account < @catalog.buildings.size }

pub inline fn City.future_account(self, account: u32) -> Account {
  @future[account - @catalog.buildings.size]
}

// A square around the boxes' centers.
data Map2d { x: Int, y: Int, side: Int }

fn Map2d.new(blocks: [Block]) -> Map2d {
  (xs, ys) = (blocks.map(block => Int(block.shape.x)), blocks.map(block => Int(block.shape.y)))
  (x, y) = (xs.min() else 0, ys.min() else 0)
  Map2d { x, y, side: max((xs.max() else 0) - x, (ys.max() else 0) - y) + 1 }
}

// How far along a Hilbert curve a box is. Boxes that are close on the curve are close on the map.
fn Map2d.place(self, shape: Cuboid) -> Int {
  var x = ((shape.x - @x) << 16) / @side, y = ((shape.y - @y) << 16) / @side, place = 0
  for bit in reverse 0..16 {
    (right, upper) = ((x >> bit) & 1, (y >> bit) & 1)
    place = 4 * place + ((3 * right) ^ upper)
    flip = right * 0xffff
    (x, y) = if upper == 0 { (y ^ flip, x ^ flip) } else { (x, y) }
  }

  place
}

data Disc { x: Int, y: Int, top: Int, radius: F64 }

fn Disc.around(discs: [Disc]) -> Disc {
  var x = 0, y = 0, top = discs[0].top, radius = 0.0
  for disc in discs { (x, y, top) = (x + disc.x, y + disc.y, max(top, disc.top)) }
  (x, y) = (x / discs.size, y / discs.size)
  for disc in discs {
    radius = max(radius, length(disc.x - x, disc.y - y) + disc.radius)
  }

  Disc { x, y, top, radius }
}

fn length(x: Int, y: Int) -> F64 { (F64(x) * F64(x) + F64(y) * F64(y)).sqrt() }

fn Disc.new(box: Solid) -> Disc {
  radius = (F64(box.half_width).powi(2) + F64(box.half_depth).powi(2)).sqrt()
  Disc { x: box.x, y: box.y, top: box.top, radius }
}

fn levels_over(boxes: [CityBox]) -> List<List<Discs>> {
  var levels = List<List<Discs>>(), discs = boxes.map(box => Disc(box.solid))
  loop {
    decreases discs.size

    levels.push(discs.chunks(lanes).map(few => row_of(few)))
    if discs.size <= lanes { return levels }
    discs = discs.chunks(lanes).map(few => Disc.around(few))
  }
}

fn row_of(discs: [Disc]) -> Discs {
  var row = Discs {}
  for k, disc in discs {
    (row.x[k], row.y[k], row.top[k]) = (i32(disc.x), i32(disc.y), i32(disc.top))
    row.radius[k] = F32(disc.radius)
    row.used |= u16(1) << k
  }

  row
}

// Finds the boxes that a beam may meet. It keeps its lists from one search to the next.
pub type Finder {
  pub readonly near: List<u32> = [],  // in the boxes' order
  rows: List<u32> = [],
  hits: List<u16> = [],

  // These are the boxes that `narrow_to` found, and their discs.
  is_narrowed: Bool = false,
  few: List<u32> = [],
  few_discs: List<Discs> = [],
}

pub fn Finder.new() -> Finder { Finder {} }

// Says that the searches that follow are for lines within this beam, which can make them quicker.
pub fn Finder.narrow_to(edit self, city: City, beam: Beam, stand: Stand) {
  @is_narrowed = false
  if not beam.is_narrow() { return }

  @search(city, beam, stand)
  swap(edit @few, edit @near)
  @few_discs.clear()
  @few_discs.grow_to(@few.size.ceil_div(lanes), Discs {})
  for at, box in @few {
    (from, j) = (city.levels[0][box / lanes], box % lanes)
    edit to = @few_discs[at / lanes]
    k = at % lanes
    (to.x[k], to.y[k], to.top[k], to.radius[k]) =
      (from.x[j], from.y[j], from.top[j], from.radius[j])
    to.used |= u16(1) << k
  }

  @is_narrowed = true
}

pub fn Finder.search(edit self, city: City, beam: Beam, stand: Stand) {
  @near.clear()
  if @is_narrowed {
    for row in 0..@few_discs.size { @near.push(u32(row)) }
    descend(@few_discs, beam, stand, edit @near, edit @rows, edit @hits)
    for edit box in @near { box = @few[box] }
  } else if not city.boxes.is_empty() {
    @near.push(0)
    for level in reverse city.levels {
      descend(level, beam, stand, edit @near, edit @rows, edit @hits)
    }
  }
}

// Replaces the rows in `near` with those of their discs that the beam may meet.
simd fn descend(
  level: [Discs],
  beam: Beam,
  stand: Stand,
  edit near: List<u32>,
  edit rows: List<u32>,
  edit hits: List<u16>,
) {
  swap(edit near, edit rows)
  near.clear()

  // The first loop has no branch to guess, so the processor can overlap its passes.
  hits.grow_to(rows.size, 0)
  for at, row in rows { hits[at] = beam.discs_near(level[row], stand) }

  // Most rows have no hits, and are dropped without a branch too.
  var kept = 0
  for at in 0..rows.size {
    (rows[kept], hits[kept]) = (rows[at], hits[at])
    kept += Int(hits[at] != 0)
  }

  for at, row in rows[..kept] { each_bit(hits[at], k => near.push(u32(row * lanes + k))) }
}
