// The rows of the four files, and what each file is read into.
import csv
import time
import ./apartments { Apartments, Gatherer }
import ./geometry { Cuboid, Direction, Window }
import ./labels { Grades, Label, Threshold }
import ./naming { Name }
import ./panes { Pane }
import ./parts { default_count, points_of }
import ./sheets { rows }
import ./site { Block, Months, PointCount, Target }
import ./units { Bearing, Extent, Place, centimeters, cuboid }

data WindowRow { apartment: Name, x: Place, y: Place, z: Place, facing: Bearing }

fn WindowRow.window(self) -> Window {
  Window { x: centimeters(@x), y: centimeters(@y), z: centimeters(@z), facing: Direction(@facing) }
}

// This row and the next each list a box's columns. If they shared them as a `format.Flat`, those
// would be read last, and a row with two mistakes wouldn't be refused for the one that's leftmost.
data BuildingRow {
  building: Name,
  x: Place,
  y: Place,
  width: Extent,
  depth: Extent,
  bearing: Bearing,
  base: Place,
  top: Place,
  completion: time.Date?,
} where base <= top, "the top is below the base"

fn BuildingRow.shape(self) -> Cuboid { cuboid(@x, @y, @width, @depth, @bearing, @base, @top) }

data TargetRow {
  target: Name,
  x: Place,
  y: Place,
  width: Extent,
  depth: Extent,
  bearing: Bearing,
  base: Place,
  top: Place,
  label: Name,
  threshold: Threshold,
} where base <= top, "the top is below the base"

fn TargetRow.shape(self) -> Cuboid { cuboid(@x, @y, @width, @depth, @bearing, @base, @top) }

data GradeRow { target: Name, label: Name, threshold: Threshold }

WindowRow is csv.Csv
BuildingRow is csv.Csv
TargetRow is csv.Csv
GradeRow is csv.Csv

pub data BadTarget { name: Text, problem: Text }

BadTarget is Shown {
  fn text(self) -> Text { "the target \"{@name}\" {@problem}" }
}

pub fn windows(text: Str) -> Apartments {
  var gatherer = Gatherer()
  for row in rows<WindowRow>(text) { gatherer.add(row.apartment.text, [Pane(row.window())]) }
  gatherer.finish()
}

// Returns each apartment's windows, with nothing packed.
pub fn plain_windows(text: Str) -> Map<Text, List<Window>> {
  var apartments = Map<Text, List<Window>>()
  for row in rows<WindowRow>(text) {
    apartments.get_or_insert(row.apartment.text, []).push(row.window())
  }

  apartments
}

pub fn blocks(text: Str, early: Months = 0) -> List<Block> {
  rows<BuildingRow>(text).map(row => Block(row.building.text, row.shape(), row.completion, early))
}

// Rows with one name are parts of one target.
pub fn targets(text: Str, points: PointCount?) -> List<Target> {
  by_name = rows<TargetRow>(text).group_by(row => row.target.text)
  by_name.map((name, own) => target_of(name, own, points else default_count(own.size)))
}

fn target_of(name: Str, own: [TargetRow], points: PointCount) -> Target {
  label = Label { text: own[0].label.text, threshold: own[0].threshold }
  if own.any(row => row.label.text != label.text) {
    fail BadTarget { name, problem: "has rows with different labels" }
  }

  if own.any(row => row.threshold != label.threshold) {
    fail BadTarget { name, problem: "has rows with different thresholds" }
  }

  if points < own.size {
    fail BadTarget { name, problem: "has {own.size} parts, so --points must be at least that" }
  }

  parts = own.map(row => row.shape())
  Target { name, points: points_of(parts, points), parts, grades: Grades(label) }
}

pub fn add_grades(text: Str, edit known: [Target]) {
  var places = Map<Text, Size>()
  for at, target in known { places[target.name] = at }
  for row in rows<GradeRow>(text) {
    name = row.target.text
    at = places.get(name) else fail BadTarget { name, problem: "isn't in the targets file" }
    known[at].grades.add(Label { text: row.label.text, threshold: row.threshold }) catch clash {
      both = match clash {
        :label => "the label \"{row.label.text}\""
        :threshold => "the threshold {row.threshold}"
      }

      fail BadTarget { name, problem: "has two grades with {both}" }
    }
  }
}
