import ./geometry { Point }
import ./samples { building_header, new_year, target_header, window_header }

fn problem<E: Shown>(read: fn() fails E) -> Text {
  read() catch e { return "{e}" }
  "none"
}

fn window_problem(row: Str) -> Text {
  problem(() => { _ = windows(window_header + row) })
}

fn building_problem(row: Str) -> Text {
  problem(() => { _ = blocks(building_header + row) })
}

fn target_problem(row: Str) -> Text {
  problem(() => { _ = targets(target_header + row, 1) })
}

test "an apartment's windows are gathered from anywhere in the file" {
  found = windows(window_header + "B,0,0,3,0\nA,1,2,3,0\n B , 480000.126, -2.5,3,360\n")
  expect [0, 1].map(at => found.names.get(at).utf8_lossy()) == ["B", "A"]
  expect found.batches.map(batch => batch.unpack().size) == [2]
  expect found.batches[0].unpack()[0][1]
    == Window { x: 48_000_013, y: -250, z: 300, facing: Direction(0.0) }
}

test "a building's completion may be blank" {
  found = blocks(building_header + "A,1,2,3,4,90,5,6,\nA,1,2,3,4,90,5,6,2030-01-01\n")
  expect found.map(block => block.completion) == [none, new_year(2030)]
  expect found[0].shape == Cuboid {
    x: 100,
    y: 200,
    width: 300,
    depth: 400,
    bearing: Direction(90.0),
    base: 500,
    top: 600,
  }
}

test "a target has its points and its label" {
  [sea] = targets(target_header + "Sea,1,2,4,0,0,5,5,Sea view,12.5\n", 2) else panic("there's one")
  expect sea.points == [Point { x: 0, y: 200, z: 500 }, Point { x: 200, y: 200, z: 500 }]
  expect sea.grades.labels == [Label { text: "Sea view", threshold: 12.5 }]
}

test "a bad window is refused with its place" {
  expect window_problem("A,0,0,0,361") == "facing: must be from 0 to 360 degrees, on line 2"
  expect window_problem("A,{each("1e300", "nan")},0,0,0")
    == "x: must be within 10,000,000 m of 0, on line 2"
  expect window_problem("A,0,,0,0") == "y: is empty, but must be a number, on line 2"
  expect window_problem("{each(" ", "\"A\nB\"")},0,0,0,0")
    == "apartment: can't be blank or hold control characters, on line 2"
  expect window_problem("شقة\u{200f} ١,0,0,0,0") == "none"
}

test "a bad building is refused" {
  expect building_problem("A,0,0,-1,1,0,0,1,") == "width: must be from 0 to 100,000 m, on line 2"
  expect building_problem("A,0,0,1,1,0,2,1,") == "the top is below the base, on line 2"
  expect building_problem("A,0,0,1,1,0,0,1,2030-02-30").starts_with("completion: must be a date")
}

test "a row with two mistakes is refused for the leftmost" {
  expect building_problem("A,0,0,-1,1,0,0,1,soon").starts_with("width: ")
  expect building_problem(" ,0,0,-1,1,0,0,1,").starts_with("building: ")
  expect target_problem("S,0,0,1,1,361,0,0,L,0").starts_with("bearing: ")
}

test "a file of buildings that's empty or lacks a column isn't taken for an empty city" {
  text = each("", window_header, building_header.replace("completion", "completed"))
  expect problem(() => { _ = blocks(text) }).contains("there's no column with this name")
}

test "a target needs a threshold" {
  row = "S,0,0,1,1,0,0,0,L,"
  expect target_problem(row + "0") == "threshold: must be above 0 and at most 100, on line 2"
  expect target_problem(row).starts_with("threshold: is empty")
}

test "rows with one name are one target, in the place of the first" {
  text = target_header + "B,1,0,0,0,0,0,0,L,5\nA,2,0,0,0,0,0,0,M,9\n B ,3,0,0,0,0,0,0, L ,5.0\n"
  found = targets(text, 2)
  expect found.map(target => target.name) == ["B", "A"]
  expect found.map(target => target.points.map(point => point.x)) == [[100, 300], [200, 200]]
}

test "a label that's only a direction mark is blank" {
  expect target_problem("S,0,0,1,1,0,0,0,\u{200f},50")
    == "label: can't be blank or hold control characters, on line 2"
}

test "a name is taken just if it has something to see" (picks: List<u8>, letter_at: u8?) {
  unseen = " \u{a0}\u{3000}\u{200b}\u{200c}\u{200d}\u{2060}\u{feff}\u{200e}\u{200f}\u{61c}"
  choices = unseen.char_list()
  var chars = picks.map(pick => choices[pick % choices.size]), name = ""
  if letter_at is some(at) { chars.insert(at % (chars.size + 1), 'ش') }
  for char in chars { name.push_char(char) }
  problems = [
    window_problem("{name},0,0,0,0"),
    building_problem("{name},0,0,1,1,0,0,1,"),
    target_problem("{name},0,0,1,1,0,0,0,L,50"),
    target_problem("S,0,0,1,1,0,0,0,{name},50"),
  ]

  for said in problems {
    expect if letter_at is none { said.contains("can't be blank") } else { said == "none" }
  }
}

test "two extra columns may have the same name" {
  header = building_header.replace("\n", ",note,note\n")
  expect problem(() => { _ = blocks(header + "A,0,0,1,1,0,0,1,,sold,tall\n") }) == "none"
}

// A header and three rows, with `notes` more columns before the one at `notes_at`.
fn sheet<T: csv.Csv>(row: Str, notes: Size, notes_at: Size) -> List<List<Text>> {
  var lines = [csv.column_names<T>()] + List.filled(3, row.split(',').map(cell => "{cell}"))
  for edit line in lines {
    for _ in 0..notes { line.insert(notes_at, "note") }
  }

  lines
}

// Puts a ditto mark in one column of just those lines whose bits are set in `marked`.
fn mark_dittos(edit lines: [List<Text>], column: Size, marked: Int) {
  for at, edit line in lines {
    if (marked >> at) & 1 == 1 { line[column] = "\"" }
  }
}

fn loses_a_row<T: csv.Csv + Owned>(lines: [List<Text>], line_end: Str) -> Bool {
  text = lines.map(line => line.join(",")).join(line_end)
  found = rows<T>(text) catch _ { return false }
  found.size != lines.size - 1
}

fn try_dittos_in_each_column<T: csv.Csv + Owned>(row: Str) {
  last = row.count(",") + 1
  clean = sheet<T>(row, 1, each(0, 1, last))
  line_end = each("\n", "\r\n", "\n\n")
  expect rows<T>(clean.map(line => line.join(",")).join(line_end)).size == 3
  for column in 0..=last {
    for marked in 0..16 {
      var lines = copy clean
      mark_dittos(edit lines, column, marked)
      expect not loses_a_row<T>(lines, line_end)
    }
  }
}

test "ditto marks in any column of any file never make a row vanish" {
  match each(0..4) {
    0 => try_dittos_in_each_column<WindowRow>("A,0,0,0,0")
    1 => try_dittos_in_each_column<BuildingRow>("A,0,0,1,1,0,0,1,")
    2 => try_dittos_in_each_column<TargetRow>("S,0,0,1,1,0,0,0,L,50")
    else => try_dittos_in_each_column<GradeRow>("S,L,50")
  }
}

test "ditto marks in several columns never make a row vanish" {
  clean = sheet<GradeRow>("S,L,50", 3, each(0, 1, 3))
  (notes_at, line_end) = (clean[0].find("note") else panic("it has notes"), each("\n", "\r\n\r\n"))
  for marks in 0..1 << 9 {
    var lines = copy clean
    for note in 0..3 {
      mark_dittos(edit lines, notes_at + note, 2 * ((marks >> (3 * note)) & 7))
    }

    expect not loses_a_row<GradeRow>(lines, line_end)
  }
}

test "one note's line break and another's commas aren't taken for ditto marks" {
  broken = each("Piles, raft and core are done,\nsays the survey", ",\nand", "\n", "\nDone\n")
  text = "target,label,threshold,a,b,c\nS,L,50,\"a, b, c, d, e, f\",\"{broken}\",\n"
  expect rows<GradeRow>(text).size == 1
  expect rows<GradeRow>("target,label,threshold,a,b\nS,L,50,\"a,\nb\",\",,,,,\"\n").size == 1
}
