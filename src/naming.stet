// What a name is, and when two names are nearly the same.
//
// Each of those has its own list of invisible marks. What a name may hold is a short list, since
// names are printed, and other marks can make a terminal show a line backward. What a comparison
// ignores is all of Unicode's list, since nobody would see that two names differ by one of them.
import unicode

// This is a type of its own, so that a column can't hold a name that `name_in` hasn't read.
pub type Name { pub readonly text: Text }

pub Name is Shown {
  fn text(self) -> Text { @text }
}

pub Name is FromText {
  misfit = "can't be blank or hold control characters"

  fn read(cell: Str) -> Name? { Name { text: try name_in(cell) } }
}

// Returns the name without the spaces around it, which may be of any kind.
pub fn name_in(cell: Str) -> Str? {
  name = unicode.trim(cell)
  if is_name(name) { name } else { none }
}

fn is_name(text: Str) -> Bool {
  text.chars.any(char => not is_direction_mark(char) and not "{char}".is_blank())
    and text.chars.all(char => is_direction_mark(char) or not char.is_unsafe_to_print())
}

// These count as unsafe to print, but are allowed because they're common in Arabic names.
fn is_direction_mark(char: Char) -> Bool { Int(char) is 0x200e | 0x200f | 0x61c }

// What's left of a name without its letter case, spaces and invisible marks.
pub fn letters_of(name: Str) -> Text {
  var letters = ""
  for char in name.chars {
    if not char.is_space() and not unicode.is_default_ignorable(char) { letters.push_char(char) }
  }

  unicode.fold_full(letters)
}
