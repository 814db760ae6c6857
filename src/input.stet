// Reads the CSV files. Their lengths are in meters, and are rounded to centimeters here.
import csv
import time
import ./apartments { Apartments, Gatherer }
import ./geometry { Cuboid, Direction, Length, Position, Window }
import ./labels { Grades, Label, Threshold }
import ./naming { Name }
import ./panes { Pane }
import ./parts { default_count, points_of }
import ./sheets { rows }
import ./site { Block, Months, PointCount, Target }

pub const farthest_place = 10_000_000.0

type Place = F64 where -farthest_place <= it <= farthest_place, "must be within 10,000,000 m of 0"
type Extent = F64 where 0.0 <= it <= 100_000.0, "must be from 0 to 100,000 m"
type Bearing = F64 where 0.0 <= it <= 360.0, "must be from 0 to 360 degrees"

data WindowRow { apartment: Name, x: Place, y: Place, z: Place, facing: Bearing }

data BuildingRow {
  building: Name,
  x: Place,
  y: Place,
  width: Extent,
  depth: Extent,
  bearing: Bearing,
  base: Place,
  top: Place,
  completion: time.Date?,
} where base <= top, "the top is below the base"

data TargetRow {
  target: Name,
  x: Place,
  y: Place,
  width: Extent,
  depth: Extent,
  bearing: Bearing,
  base: Place,
  top: Place,
  label: Name,
  threshold: Threshold,
} where base <= top, "the top is below the base"

data GradeRow { target: Name, label: Name, threshold: Threshold }

WindowRow is csv.Csv
BuildingRow is csv.Csv
TargetRow is csv.Csv
GradeRow is csv.Csv

pub data BadTarget { name: Text, problem: Text }

BadTarget is Shown {
  fn text(self) -> Text { "the target \"{@name}\" {@problem}" }
}

pub fn centimeters(meters: F64) -> Int {
  (meters * 100.0).round().to_int() else panic("a length was checked as its row was read")
}

fn WindowRow.window(self) -> Window {
  Window { x: centimeters(@x), y: centimeters(@y), z: centimeters(@z), facing: Direction(@facing) }
}

pub fn windows(text: Str) -> Apartments {
  var gatherer = Gatherer()
  for row in rows<WindowRow>(text) { gatherer.add(row.apartment.text, [Pane(row.window())]) }
  gatherer.finish()
}

// Returns each apartment's windows, with nothing packed.
pub fn plain_windows(text: Str) -> Map<Text, List<Window>> {
  var apartments = Map<Text, List<Window>>()
  for row in rows<WindowRow>(text) {
    apartments.get_or_insert(row.apartment.text, []).push(row.window())
  }

  apartments
}

pub fn blocks(text: Str, early: Months = 0) -> List<Block> {
  rows<BuildingRow>(text).map(row => {
    shape = cuboid(row.x, row.y, row.width, row.depth, row.bearing, row.base, row.top)
    Block(row.building.text, shape, row.completion, early)
  })
}

// Rows with one name are parts of one target.
pub fn targets(text: Str, points: PointCount?) -> List<Target> {
  by_name = rows<TargetRow>(text).group_by(row => row.target.text)
  by_name.map((name, own) => target_of(name, own, points else default_count(own.size)))
}

fn target_of(name: Str, own: [TargetRow], points: PointCount) -> Target {
  label = Label { text: own[0].label.text, threshold: own[0].threshold }
  if own.any(row => row.label.text != label.text) {
    fail BadTarget { name, problem: "has rows with different labels" }
  }

  if own.any(row => row.threshold != label.threshold) {
    fail BadTarget { name, problem: "has rows with different thresholds" }
  }

  if points < own.size {
    fail BadTarget { name, problem: "has {own.size} parts, so --points must be at least that" }
  }

  parts = own.map(row => cuboid(row.x, row.y, row.width, row.depth, row.bearing, row.base, row.top))
  Target { name, points: points_of(parts, points), parts, grades: Grades(label) }
}

pub fn add_grades(text: Str, edit known: [Target]) {
  var places = Map<Text, Size>()
  for at, target in known { places[target.name] = at }
  for row in rows<GradeRow>(text) {
    name = row.target.text
    at = places.get(name) else fail BadTarget { name, problem: "isn't in the targets file" }
    known[at].grades.add(Label { text: row.label.text, threshold: row.threshold }) catch clash {
      both = match clash {
        :label => "the label \"{row.label.text}\""
        :threshold => "the threshold {row.threshold}"
      }

      fail BadTarget { name, problem: "has two grades with {both}" }
    }
  }
}

fn cuboid(
  x: Place,
  y: Place,
  width: Extent,
  depth: Extent,
  bearing: Bearing,
  base: Place,
  top: Place,
) -> Cuboid {
  Cuboid {
    x: centimeters(x),
    y: centimeters(y),
    width: centimeters(width),
    depth: centimeters(depth),
    bearing: Direction(bearing),
    base: centimeters(base),
    top: centimeters(top),
  }
}
