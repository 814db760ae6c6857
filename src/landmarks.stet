// Only its name says that a building is a landmark, so this refuses names that are likely wrong.
import unicode
import ./site { Block, Target }

pub data Misspelled { building: Text, target: Text }

Misspelled is Shown {
  fn text(self) -> Text {
    names = "the building \"{@building}\" and the target \"{@target}\""
    advice = "spell them the same, or rename one"
    "{names} differ only in letter case, spaces or invisible marks, so {advice}"
  }
}

// What's left of a name without its letter case, spaces and invisible marks.
fn letters_of(name: Str) -> Text {
  var letters = ""
  for char in name.chars {
    if not char.is_space() and not unicode.is_default_ignorable(char) { letters.push_char(char) }
  }

  unicode.fold_full(letters)
}

pub fn check_spelling(blocks: [Block], targets: [Target]) {
  by_letters = targets.map(target => target.name).group_by(name => letters_of(name))
  for block in blocks {
    alike = by_letters.get(letters_of(block.building)) else continue
    if alike.first_where(name => name != block.building) is some(target) {
      fail Misspelled { building: block.building, target }
    }
  }
}
