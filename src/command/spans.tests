// Apartments whose windows are far apart, and `--span`.
import server/scenarios { CommandResult, run_command, write_file }
import /src/main { with_no_files }
import /src/samples { window_header }
import /src/scenes { Maker }
import ./helpers/files { sea, write_rows }
import ./helpers/printed { refusal }

fn too_wide_refusal(apartment: Str, span: Int) -> CommandResult {
  problem = "the apartment \"{apartment}\" has windows more than {span} m apart"
  refusal("w: {problem}, so give each apartment its own name, or raise --span")
}

data NamedPlace { apartment: Text, place: List<Int> }

// Draws apartments that reach up to `limit` centimeters each way, and now and then one more. Their
// rows may be shuffled, and may be more than a batch holds.
fn places_near_limit(edit maker: Maker, limit: Int) -> List<NamedPlace> {
  var rows = List<NamedPlace>()
  count = maker.pick([1, 1, 2, 4, 4, 9, 9, 120])
  for number in 0..count {
    corner = List.filled_by(3, _ => maker.below(20_000) - 10_000 - limit / 2)
    for _ in 0..=maker.below(4) {
      var place = corner.map(low => low + maker.pick([0, 0, limit / 2, limit]))
      if maker.below(count) == 0 { place[maker.below(3)] += maker.pick([-1, 1]) }
      rows.push(NamedPlace { apartment: "Flat {count - number}", place })
    }
  }

  if maker.below(2) == 0 {
    for at in 0..rows.size { rows.swap(at, maker.below(at + 1)) }
  }

  rows
}

// Writes each length up to 4 mm off, which rounding has to undo.
fn write_places(edit maker: Maker, rows: [NamedPlace]) {
  var text = copy window_header
  for row in rows {
    text.add(row.apartment)
    for length in row.place {
      millimeters = 10 * length + maker.pick([0, 0, -4, 4])
      text.add(",{(F64(millimeters) / 1000.0).to_fixed(3).without_trailing_zeros()}")
    }

    text.add(",{90 * maker.below(4)}\n")
  }

  write_file("w", text)
}

test "two towers' apartments with one name are refused, and not merged" with scenarios {
  with_no_files(() => {
    write_rows(["101,0,20,14,0", "101,300,-20,14,180"], sea)
    expect run_command("w t b --on 2027-01-09 {each("", "--plain")}") == too_wide_refusal("101", 75)
  })
}

test "a wider span lets far windows be one apartment" with scenarios {
  with_no_files(() => {
    write_rows(["101,0,20,14,0", "101,300,-20,14,180"], sea)
    expect run_command("w t b --on 2027-01-09 --span 300 {each("", "--plain")}") == CommandResult {
      stdout: """
        Views on 2027-01-09

        101
          Sea: 100.0% visible (1000 of 1000 sight lines), labeled "Sea view"

        No view will be lost.

        """,
    }
  })
}

test "windows may be exactly 75 m apart along every axis" with scenarios {
  with_no_files(() => {
    write_rows(["Penthouse,0,0,100,0", "402,500,0,14,180", "Penthouse,75,-75,175,180"], sea)
    expect run_command("w t b --on 2027-01-09 {each("", "--plain")}") == CommandResult {
      stdout: """
        Views on 2027-01-09

        Penthouse
          Sea: 100.0% visible (1000 of 1000 sight lines), labeled "Sea view"

        402
          Sea: 0.0% visible (0 of 1000 sight lines), no label
            behind the wall: 100.0%

        No view will be lost.

        """,
    }
  })
}

test "any two windows that are a centimeter too far apart are refused" with scenarios {
  with_no_files(() => {
    command = "w t b --on 2027-01-09 {each("", "--plain")}"
    write_rows(
      [
        "402,0,20,14,0",
        "Penthouse,0,0,100,90",
        "Penthouse,0,40,100,0",
        "403,5,20,14,0",
        "Penthouse,0,-35.01,100,180",
      ],
      sea,
    )
    expect run_command(command) == too_wide_refusal("Penthouse", 75)

    write_rows(["Duplex,0,20,14,0", "Duplex,0,20,24.01,0"], sea)
    expect run_command("{command} --span 10") == too_wide_refusal("Duplex", 10)
  })
}

test "the span is in whole meters, up to the width of the map" with scenarios {
  with_no_files(() => {
    write_rows(["A,-10000000,-10000000,-10000000,0", "A,10000000,10000000,10000000,0"], sea)
    command = "w t b --points 1 {each("", "--plain")} --span"
    expect run_command("{command} 20000000").exit_code == 0
    expect run_command("{command} 19999999") == too_wide_refusal("A", 19_999_999)

    write_rows(["A,0,0,0,0"], sea)
    for bad in ["0", "-1", "20000001", "7.5", "75m", "''", ""] {
      ran = run_command("{command} {bad}")
      expect ran.exit_code == 2 and ran.stdout.is_empty() and ran.stderr.contains("--span")
    }
  })
}

test "there's a report just if no apartment is too wide" (seed: u32) with scenarios {
  with_no_files(() => {
    var maker = Maker(seed)
    span = maker.pick([75, 75, 1, 76, 19_000_000])
    rows = places_near_limit(edit maker, 100 * span)
    write_rows([], sea)
    write_places(edit maker, rows)
    apartments = rows.group_by(row => row.apartment).entry_list()
    too_wide = apartments.first_where(own => own.value.any(a => own.value.any(b => {
      [0, 1, 2].any(axis => a.place[axis] - b.place[axis] > 100 * span)
    })))

    option = if span == 75 { "" } else { "--span {span}" }
    ran = run_command("w t b --on 2027-01-09 --points 1 {option} {each("", "--plain")}")
    if too_wide is some(first) {
      expect ran == too_wide_refusal(first.key, span)
    } else {
      expect ran.exit_code == 0 and ran.stdout.count(" sight lines)") == apartments.size
    }
  })
}
