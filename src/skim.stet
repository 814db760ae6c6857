// Reads a file of windows a piece at a time, on all cores. It only takes rows that are plainly
// right. At anything else it gives up, and input.stet reads the file again and has the last word.
import cores
import io
import ./apartments { Apartments, Gatherer }
import ./geometry { Direction }
import ./input
import ./naming { name_in }
import ./panes { Pane }
import ./sheets { blank }
import ./units { centimeters, farthest_place }

data Unusual {}

type Column = apartment | x | y | z | facing | extra

const ends_cell = ascii_set(",\"\r\n")
const ends_quote = ascii_set("\"\r\n")

// Returns the cell at `at`, and moves past it. A quoted one can't hold a quote or a line break.
inline fn next_cell(bytes: [u8], edit at: Int) -> [u8] {
  start = at
  at += bytes[at..].find_in_or_end(ends_cell)
  if at != start or bytes.get(at) != '"' { return bytes[start..at].trim_chars(blank) }

  at += 1 + bytes[at + 1..].find_in_or_end(ends_quote)
  if bytes.get(at) != '"' { fail Unusual {} }
  at += 1
  bytes[start + 1..at - 1].trim_chars(blank)
}

// Moves past the end of a line, if there's one at `at`.
inline fn skip_line_end(bytes: [u8], edit at: Int) -> Bool {
  size = if bytes.get(at) == '\n' { 1 } else if bytes[at..].starts_with("\r\n") { 2 } else { 0 }
  at += size
  size > 0
}

// `header` is a whole line.
fn columns_in(header: [u8]) -> List<Column> {
  // This finds columns that are missing or repeated.
  _ = input.windows(header.utf8() else fail Unusual {}) catch _ { fail Unusual {} }

  var columns = List<Column>(), at = if header.starts_with("\u{feff}") { 3 } else { 0 }
  loop {
    columns.push(Column.from_name(next_cell(header, edit at).utf8_lossy()) else :extra)
    if header.get(at) != ',' { break }
    at += 1
  }

  if not skip_line_end(header, edit at) or columns.count(column => column != :extra) != 5 {
    fail Unusual {}
  }

  columns
}

// Takes only digits, with a sign and a point.
fn decimal(cell: [u8]) -> F64 {
  (whole, fraction) = (cell.strip_prefix("-") else cell).cut('.')
  if not is_digits(whole) or (fraction is some(digits) and not is_digits(digits)) {
    fail Unusual {}
  }

  cell.to_float() else fail Unusual {}
}

fn is_digits(text: [u8]) -> Bool { not text.is_empty() and text.all(byte => byte.is_digit()) }

// Reads a coordinate at `at`, in centimeters, and moves past it.
inline fn next_place(bytes: [u8], edit at: Int) -> i32 {
  if whole_centimeters(bytes, edit at) is some(place) { return place }

  meters = decimal(next_cell(bytes, edit at))
  if meters.abs() > farthest_place { fail Unusual {} }
  i32(centimeters(meters))
}

// Reads a cell with at most seven digits before its point and two after it, which needs no
// rounding.
inline fn whole_centimeters(bytes: [u8], edit at: Int) -> i32? {
  if at + 16 > bytes.size { return none }

  first = at + Int(bytes[at] == '-')
  (whole, digits) = leading_number(bytes.load_le64(first))
  if digits == 0 or digits == 8 { return none }

  var end = first + digits, place = 100 * whole
  if bytes[end] == '.' and bytes[end + 1].is_digit() {
    place += 10 * Int(bytes[end + 1] - '0')
    end += 2
    if bytes[end].is_digit() {
      place += Int(bytes[end] - '0')
      end += 1
    }
  }

  if bytes[end] is not ',' | '\r' | '\n' { return none }
  is_negative = first > at
  at = end
  i32(if is_negative { -place } else { place })
}

spec fn byte_of(word: u64, at: Int) -> Int {
  if 0 <= at < 8 { Int((word >> (8 * at)) & 0xff) } else { 0 }
}

spec fn has_digit(word: u64, at: Int) -> Bool { 48 <= byte_of(word, at) <= 57 }

spec fn number_in(word: u64, digits: Int) -> Int {
  var number = 0
  for at in 0..8 {
    if at < digits { number = 10 * number + byte_of(word, at) - 48 }
  }

  number
}

// Returns the number that eight bytes start with, and how many digits it has.
inline fn leading_number(word: u64) -> (Int, Int) {
  claim 0 <= result.1 <= 8
  claim every at in 0..8 {
    if at <= result.1 { has_digit(word, at) == (at < result.1) }
  } by bits

  claim result.0 == number_in(word, result.1) by bits

  values = word ^ 0x3030_3030_3030_3030
  not_digits = ((values +% 0x7676_7676_7676_7676) | values) & 0x8080_8080_8080_8080
  digits = not_digits.trailing_zeros() / 8
  if digits == 0 { return (0, 0) }

  // Each step joins neighboring numbers: into pairs of digits, then fours, then all eight.
  ones = values <<% (64 - 8 * digits)
  pairs = (ones *% 10 +% (ones >> 8)) & 0x00ff_00ff_00ff_00ff
  fours = (pairs *% 100 +% (pairs >> 16)) & 0x0000_ffff_0000_ffff
  (Int((fours *% 10_000 +% (fours >> 32)) & 0xffff_ffff), digits)
}

// The last few directions, by their text, since a tower's windows face few ways.
type Compass { recent: List<([u8], Direction)> = [], next: Int = 0 }

inline fn Compass.direction(edit self, cell: [u8]) -> Direction {
  from cell

  for (text, direction) in @recent {
    if text == cell { return direction }
  }

  bearing = decimal(cell)
  if not (0.0 <= bearing <= 360.0) { fail Unusual {} }
  direction = Direction(bearing)
  if @recent.size < 4 {
    @recent.push((cell, direction))
  } else {
    @recent[@next] = (cell, direction)
  }

  @next = (@next + 1) % 4
  direction
}

// A piece's rows. Those in a row that have the same name make a run.
data Rows { names: List<u8> = [], panes: List<Pane> = [], runs: List<Run> = [] }

// Where a run starts in the two lists.
data Run { name: Size, pane: Size }

// `bytes` is whole lines.
fn rows_in(bytes: [u8], columns: [Column]) -> Rows {
  if bytes.utf8() is none { fail Unusual {} }

  var rows = Rows {}, compass = Compass {}, at = 0, last_cell = bytes[..0]
  rows.panes.reserve_exact(bytes.count(byte => byte == '\n'))
  while at < bytes.size {
    if skip_line_end(bytes, edit at) { continue }

    var pane = Pane { x: 0, y: 0, z: 0, east: 0, north: 0 }
    for i, column in columns {
      if i > 0 {
        if bytes.get(at) != ',' { fail Unusual {} }
        at += 1
      }

      match column {
        :x => pane.x = next_place(bytes, edit at)
        :y => pane.y = next_place(bytes, edit at)
        :z => pane.z = next_place(bytes, edit at)
        :extra => _ = next_cell(bytes, edit at)
        :facing => {
          facing = compass.direction(next_cell(bytes, edit at))
          (pane.east, pane.north) = (i32(facing.east), i32(facing.north))
        }
        :apartment => {
          cell = next_cell(bytes, edit at)
          if rows.runs.is_empty() or cell != last_cell {
            name = name_in(cell.utf8() else fail Unusual {}) else fail Unusual {}
            last_cell = cell
            rows.runs.push(Run { name: rows.names.size, pane: rows.panes.size })
            rows.names.extend(name)
          }
        }
      }
    }

    if not skip_line_end(bytes, edit at) { fail Unusual {} }
    rows.panes.push(pane)
  }

  rows.runs.push(Run { name: rows.names.size, pane: rows.panes.size })
  rows
}

fn Rows.add_to(self, edit gatherer: Gatherer) {
  for i in 1..@runs.size {
    (run, next) = (@runs[i - 1], @runs[i])
    gatherer.add(@names[run.name..next.name], @panes[run.pane..next.pane])
  }
}

type Source { file: io.File, at: Int, piece_size: Size }

// Returns the next whole lines, and ends the file's last if it has no end.
fn Source.next(edit self) -> List<u8>? {
  var piece = List.filled(@piece_size, u8(0))
  size = @file.read_at(@at, edit piece)
  if size == 0 { return none }

  if size < @piece_size {
    piece.truncate(size)
    @at += size
    if piece.last() == '\r' { fail Unusual {} }
    piece.push('\n')
  } else {
    piece.truncate(1 + (piece.find_last('\n') else fail Unusual {}))
    @at += piece.size
  }

  piece
}

// Returns none if it gives up, for whatever reason.
pub fn windows(path: Path, piece_size: Size = 32 * 1024) -> Apartments? {
  skim(path, piece_size) catch _ { none }
}

fn skim(path: Path, piece_size: Size) -> Apartments {
  // A pipe couldn't be read again.
  if io.stat(path)?.kind != :file { fail Unusual {} }

  var source = Source { file: io.open(path), at: 0, piece_size }
  before = source.file.stat()
  start = source.next() else fail Unusual {}
  source.at = start.find_or_end('\n') + 1
  columns = columns_in(start[..source.at])
  (gatherer, finished) = cores.fold_stream(
    source,
    Source.next,
    :in_order,
    Gatherer(),
    (take piece) => rows_in(piece, columns),
    (edit gatherer, take rows) => rows.add_to(edit gatherer),
  )

  if finished.file.stat() != before { fail Unusual {} }
  gatherer.finish()
}
