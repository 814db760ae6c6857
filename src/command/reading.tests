// What any of the files may hold: damage, spaces around names, and more columns.
import server/scenarios { run_command, write_file }
import /src/main {
  example_buildings, example_report, example_targets, example_windows, with_example,
}
import /src/scenes { Maker }
import ./helpers/files { spaces, write_grades }
import ./helpers/printed { refusal }

fn any_spaces(edit maker: Maker) -> Text {
  var found = "", choices = spaces.char_list()
  for _ in 0..maker.below(3) { found.push_char(choices[maker.below(choices.size)]) }
  found
}

// Puts spaces around each cell that holds a name.
fn with_padded_names(text: Str, edit maker: Maker) -> Text {
  lines = text.lines()
  columns = lines[0].split(',').list()
  var padded = "{lines[0]}\n"
  for line in lines[1..] {
    var cells = List<Text>()
    for i, cell in line.split(',').list() {
      is_name = columns[i] is "apartment" | "building" | "target" | "label"
      cells.push(
        if is_name { "{any_spaces(edit maker)}{cell}{any_spaces(edit maker)}" } else { cell }
      )
    }

    padded.add("{cells.join(",")}\n")
  }

  padded
}

// Moves a file's columns about, and puts these others among them.
fn with_more_columns(text: Str, more: [Text], edit maker: Maker) -> Text {
  var rows = text.lines().map(line => line.split(',').map(cell => "{cell}"))
  for name in more {
    for i, edit row in rows {
      row.push(if i == 0 { name } else { "7" })
    }
  }

  for column in 0..rows[0].size {
    other = maker.below(column + 1)
    for edit row in rows { row.swap(column, other) }
  }

  rows.map(row => row.join(",")).join("\n")
}

// Changes one byte of a file, or cuts the file short there.
test "damaged input gets a report or a refusal" (position: u16, new_byte: u8?) with scenarios {
  (name, text) = each(("w", example_windows), ("t", example_targets), ("b", example_buildings))
  var damaged = copy text.bytes
  index = Int(position) % damaged.size
  if new_byte is some(byte) { damaged[index] = byte } else { damaged.truncate(index) }
  with_example(() => {
    write_file(name, damaged)
    ran = run_command("w t b --points 5")
    expect (ran.exit_code, ran.stdout.is_empty(), ran.stderr.is_empty()) is (0, false, true)
      | (2, true, false)
  })
}

test "no kind of space around a name changes the report" (seed: u32) with scenarios {
  with_example(() => {
    var maker = Maker(seed)
    landmarks = example_targets + "Coral Heights,-30,110,60,40,0,20,260,Coral view,50\n"
    write_file("t", landmarks)
    command = "w t b --points 4 --on 2030-01-01"
    expected = run_command(command)
    expect expected.exit_code == 0
    for (file, text) in [("w", example_windows), ("t", landmarks[..]), ("b", example_buildings)] {
      write_file(file, with_padded_names(text, edit maker))
    }

    expect run_command("{command} {each("", "--plain")}") == expected
  })
}

test "a header is refused just if it repeats a column that's read" (seed: u32) with scenarios {
  with_example(() => {
    var maker = Maker(seed), more = List<Text>()
    extras = ["note", " note", "Note", "", " ", "X", "extra"]
    for _ in 0..maker.below(5) { more.push(extras[maker.below(extras.size)]) }
    (file, text) =
      [("w", example_windows), ("t", example_targets), ("b", example_buildings)][maker.below(3)]
    command = "w t b --points 4 --on 2027-01-08 {each("", "--plain")}"
    expected = run_command(command)
    write_file(file, with_more_columns(text, more, edit maker))
    expect expected.exit_code == 0 and run_command(command) == expected

    needed = text.lines()[0].split(',').list()
    repeated = needed[maker.below(needed.size)]
    more.push(" ".repeat(maker.below(2)) + repeated)
    write_file(file, with_more_columns(text, more, edit maker))
    expect run_command(command) == refusal("{file}: there's more than one column named {repeated}")
  })
}

test "the grades file is read as the others are" with scenarios {
  with_example(() => {
    command = "w t b --on 2027-01-08 --grades g"
    expect run_command(command) == refusal("g: no such file or folder")
    write_grades([])
    expect run_command(command).stdout == example_report

    write_file(
      "g",
      "threshold,note,label,target,note\n5,a, Some\u{a0},\u{a0}Sea,b\n5,,Some,Fireworks,",
    )
    expect run_command(command).stdout.contains("(182 of 1000 sight lines), labeled \"Some\"")

    write_grades(["Sea,Some,{each("0", "100.1")}"])
    expect run_command(command)
      == refusal("g: threshold: must be above 0 and at most 100, on line 2")
    write_file("g", "target,label,threshold,label\n")
    expect run_command(command) == refusal("g: there's more than one column named label")
    write_file("g", "")
    expect run_command(command).stderr.contains("there's no column with this name")
  })
}
