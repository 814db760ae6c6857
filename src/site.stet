// What staff describe: targets and buildings.
import time
import ./geometry { Cuboid, Point }
import ./labels { Grades }
import ./rules

// One box of a building. A podium and its tower are two blocks with the same building.
pub data Block {
  building: Text,
  shape: Cuboid,
  rise: time.Date?,        // when it starts to hide things, or none if it has always stood
  completion: time.Date?,  // when it's finished, which is what a landmark's labels wait for
}

// How long before its completion a block rises.
pub type Months = Int where 0 <= it <= 120

// A rise before the calendar's first day is before any report, so that block has always stood.
pub fn Block.new(
  take building: Text,
  shape: Cuboid,
  completion: time.Date?,
  early: Months,
) -> Block {
  claim result.building == old building and result.shape == shape
  claim result.completion == completion and rules.rises_early(result, early)

  Block { building, shape, rise: completion?.plus_months(-early), completion }
}

pub fn Block.stands_on(self, date: time.Date) -> Bool {
  if @rise is some(rise) { rise <= date } else { true }
}

// A landmark can be both a target and a building, and doesn't hide itself.
pub fn Block.can_hide(self, target: Target) -> Bool { @building != target.name }

// A window has one sight line to each of `points`, which are spread through `parts`.
pub data Target { name: Text, parts: List<Cuboid>, points: List<Point>, grades: Grades }
  where points.size > 0
