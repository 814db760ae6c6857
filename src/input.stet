// The rows of the four files, and what each file is read into.
import csv
import time
import ./apartments { Apartments, Gatherer }
import ./assembly
import ./geometry { Cuboid, Direction, Window }
import ./labels { Label, Threshold }
import ./naming { Name }
import ./panes { Pane }
import ./parts { PointCount }
import ./sheets { rows }
import ./site { Block, Months, Target }
import ./units { Bearing, Extent, Place, centimeters, cuboid }

data WindowRow { apartment: Name, x: Place, y: Place, z: Place, facing: Bearing }

fn WindowRow.window(self) -> Window {
  Window { x: centimeters(@x), y: centimeters(@y), z: centimeters(@z), facing: Direction(@facing) }
}

// This row and the next each list a box's columns. If they shared them as a `format.Flat`, those
// would be read last, and a row with two mistakes wouldn't be refused for the one that's leftmost.
data BuildingRow {
  building: Name,
  x: Place,
  y: Place,
  width: Extent,
  depth: Extent,
  bearing: Bearing,
  base: Place,
  top: Place,
  completion: time.Date?,
} where base <= top, "the top is below the base"

fn BuildingRow.shape(self) -> Cuboid { cuboid(@x, @y, @width, @depth, @bearing, @base, @top) }

data TargetRow {
  target: Name,
  x: Place,
  y: Place,
  width: Extent,
  depth: Extent,
  bearing: Bearing,
  base: Place,
  top: Place,
  label: Name,
  threshold: Threshold,
} where base <= top, "the top is below the base"

fn TargetRow.shape(self) -> Cuboid { cuboid(@x, @y, @width, @depth, @bearing, @base, @top) }

data GradeRow { target: Name, label: Name, threshold: Threshold }

WindowRow is csv.Csv
BuildingRow is csv.Csv
TargetRow is csv.Csv
GradeRow is csv.Csv

pub fn windows(text: Str) -> Apartments {
  var gatherer = Gatherer()
  for row in rows<WindowRow>(text) { gatherer.add(row.apartment.text, [Pane(row.window())]) }
  gatherer.finish()
}

// Returns each apartment's windows, with nothing packed.
pub fn plain_windows(text: Str) -> Map<Text, List<Window>> {
  var apartments = Map<Text, List<Window>>()
  for row in rows<WindowRow>(text) {
    apartments.get_or_insert(row.apartment.text, []).push(row.window())
  }

  apartments
}

pub fn blocks(text: Str, early: Months = 0) -> List<Block> {
  rows<BuildingRow>(text).map(row => Block(row.building.text, row.shape(), row.completion, early))
}

// Rows with one name are parts of one target.
pub fn targets(text: Str, points: PointCount?) -> List<Target> {
  by_name = rows<TargetRow>(text).group_by(row => row.target.text)
  by_name.map((name, own) => {
    labels = own.map(row => Label { text: row.label.text, threshold: row.threshold })
    assembly.target_of(name, own.map(row => row.shape()), labels, points)
  })
}

// Returns each grade, with the name of its target.
pub fn grades(text: Str) -> List<(Text, Label)> {
  rows<GradeRow>(text)
    .map(row => (row.target.text, Label { text: row.label.text, threshold: row.threshold }))
}
