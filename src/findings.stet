// Views in the compact form that the report is written from. Buildings and dates are numbered, and
// the views of many apartments share three lists.
import time
import ./rules
import ./site { Block }

// How many buildings are named on one line. From a low floor, hundreds can be in the way.
pub type NameCount = Int where it >= 1, "must be at least 1"

// A building's number is its place in `buildings`, and a day is a place in `dates`. Both are
// sorted, so numbers compare as the names and dates do.
pub type Catalog {
  pub readonly buildings: List<Text>,
  pub readonly dates: List<time.Date>,      // the rises and completions that are still to come
  pub readonly dues: Map<Text, time.Date>,  // when each unfinished building's last row is due
}
  claim is_ascending(@buildings) and is_ascending(@dates)

spec fn is_ascending<T: Exact + Ordered>(items: [T]) -> Bool {
  every j in 0..items.size {
    every i in 0..j { items[i] < items[j] }
  }
}

pub fn Catalog.new(blocks: [Block], today: time.Date) -> Catalog {
  claim every block in blocks { result.buildings.has(block.building) }
  claim every block in blocks {
    if block.rise is some(rise) { result.dates.has(rise) == (rise > today) }
  }

  claim every block in blocks {
    if block.completion is some(due) { result.dates.has(due) == (due > today) }
  }

  claim every name: Text { rules.is_due(name, blocks, today, result.dues.get(name)) }

  var buildings = Set<Text>(), dates = Set<time.Date>()
  for at, block in blocks {
    invariant every i in 0..at { buildings.has(blocks[i].building) }
    invariant every i in 0..at {
      if blocks[i].rise is some(rise) and rise > today { dates.has(rise) }
    }

    invariant every i in 0..at {
      if blocks[i].completion is some(due) and due > today { dates.has(due) }
    }

    invariant every date in dates { date > today }

    buildings.add(block.building)
    if block.rise is some(rise) and rise > today { dates.add(rise) }
    if block.completion is some(due) and due > today { dates.add(due) }
  }

  Catalog {
    buildings: buildings.keys().sorted(),
    dates: dates.keys().sorted(),
    dues: due_dates(blocks, today),
  }
}

fn due_dates(blocks: [Block], today: time.Date) -> Map<Text, time.Date> {
  claim every name: Text { rules.is_due(name, blocks, today, result.get(name)) }

  var dues = Map<Text, time.Date>()
  for at, block in blocks {
    invariant every name: Text { rules.is_due(name, blocks[..at], today, dues.get(name)) }

    if block.completion is some(date) and date > (dues.get(block.building) else today) {
      dues[block.building] = date
    }
  }

  dues
}

pub fn Catalog.building_number(self, name: Str) -> Size? {
  claim if result is some(number) {
    @buildings.get(number) == name
  } else {
    every building in @buildings { building != name }
  }

  at = @buildings.partition_point(building => building < name)
  if @buildings.get(at) == name { at } else { none }
}

// Returns none for a date that's past.
pub fn Catalog.day(self, date: time.Date) -> Size? {
  claim if result is some(day) { @dates.get(day) == date } else { not @dates.has(date) }

  at = @dates.partition_point(earlier => earlier < date)
  if @dates.get(at) == date { at } else { none }
}

// An Obstruction, by number.
pub data Culprit { building: Size, hidden: Size }

// `count` buildings are in the way, and the worst of them are `culprits[first..end]`.
pub data Blame { first: Size, end: Size, count: Size }

// A Loss, by number.
pub data Fall { date: time.Date, day: Size, visible: Size, blame: Blame } where blame.count > 0

// A View, whose losses are `falls[first_fall..end_fall]`. Some building is to blame exactly if a
// point in front of the walls is hidden.
pub data Sight { facing: Size, visible: Size, blame: Blame, first_fall: Size, end_fall: Size }
  where (blame.count > 0) == (visible < facing)

// What a run of apartments see of one target, with a sight for each.
pub data Findings {
  points: Int,
  sights: List<Sight> = [],
  falls: List<Fall> = [],
  culprits: List<Culprit> = [],
}

// How the count of visible points changes. No view is worded until it has been made into one.
pub data Course { points: Int, facing: Int, visible: Int, falls: [Fall] }
  where points > 0, 0 <= visible <= facing <= points, is_timeline(falls, visible)

// Says whether each fall comes later than the one before, and leaves less.
fn is_timeline(falls: [Fall], visible: Int) -> Bool {
  (falls.all(fall => fall.visible < visible)) and every i in 1..falls.size {
    falls[i - 1].date < falls[i].date and falls[i - 1].visible > falls[i].visible
  }
}

pub fn Findings.course(self, sight: Sight) -> Course {
  // allow(slow-guard): a view has few falls, and this stops a bug from printing a view that grows.
  Course {
    points: @points,
    facing: sight.facing,
    visible: sight.visible,
    falls: @falls[sight.first_fall..sight.end_fall],
  }
}

pub fn Findings.named(self, blame: Blame) -> [Culprit] { @culprits[blame.first..blame.end] }
