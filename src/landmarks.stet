// Only its name says that a building is a landmark, so this refuses names that are likely wrong.
import ./geometry { Cuboid, Point, Position, unit }
import ./naming { letters_of }
import ./rules
import ./site { Block, Target }

pub data Misspelled { building: Text, target: Text }

Misspelled is Shown {
  fn text(self) -> Text {
    names = "the building \"{@building}\" and the target \"{@target}\""
    advice = "spell them the same, or rename one"
    "{names} differ only in letter case, spaces or invisible marks, so {advice}"
  }
}

pub data Misplaced { building: Text, x: Position, y: Position }

Misplaced is Shown {
  fn text(self) -> Text {
    row = "the building \"{@building}\" has a row at x = {F64(@x) / 100.0}, y = {F64(@y) / 100.0}"
    "{row}, which isn't near the target with that name, so give that row another name"
  }
}

pub fn check_spelling(blocks: [Block], targets: [Target]) {
  by_letters = targets.map(target => target.name).group_by(name => letters_of(name))
  for block in blocks {
    alike = by_letters.get(letters_of(block.building)) else continue
    if alike.first_where(name => name != block.building) is some(target) {
      fail Misspelled { building: block.building, target }
    }
  }
}

// How far outside a part's outline one of its landmark's boxes may be centered, in centimeters.
const reach = 20_000

fn is_near_part(box: Cuboid, part: Cuboid) -> Bool {
  claim result == rules.is_near_part(box, part)

  center = Point { x: box.x, y: box.y, z: 0 }
  part.across(center).abs() <= part.width * (unit / 2) + reach * unit
    and part.along(center).abs() <= part.depth * (unit / 2) + reach * unit
}

// A landmark's own blocks never hide it, so each has to be near one of its parts.
pub fn check_places(blocks: [Block], targets: [Target]) {
  claim succeeds == rules.landmark_rows_are_near(blocks, targets)

  names = Set.of(targets.map(target => target.name))
  for block in blocks {
    if not names.has(block.building) { continue }
    for target in targets {
      if target.name == block.building
          and not target.parts.any(part => is_near_part(block.shape, part)) {
        fail Misplaced { building: block.building, x: block.shape.x, y: block.shape.y }
      }
    }
  }
}
