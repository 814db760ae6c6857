// An ordinary run against `--plain`, on random sites.
import server/scenarios { run_command, write_file }
import /src/geometry { Cuboid, Point }
import /src/main { with_no_files }
import /src/samples { target_header, window_header }
import /src/scenes { Maker }
import ./helpers/files { box_cells, degrees, meters, write_blocks, write_grades }

// Writes a random site, whose apartments' rows are mixed up, and whose targets are buildings too.
fn write_site(edit maker: Maker) {
  rows = maker.pick([1, 6, 6, 45])
  scene = if maker.below(4) == 0 { maker.scene(1, 8) } else { maker.street(rows, 1, 8) }
  var text = copy window_header
  for w in scene.windows {
    text.add("Flat {maker.below(rows)},")
    text.add("{meters(w.x)},{meters(w.y)},{meters(w.z)},{degrees(w.facing)}\n")
  }

  write_file("w", text)
  text = copy target_header
  var blocks = copy scene.blocks
  middle = scene.target.points[0]
  for name in ["Sea", "A"] {
    area = Cuboid { ..maker.cuboid(), x: middle.x, y: middle.y }
    text.add("{name},{box_cells(area)},{name} view,{maker.pick([1, 25, 50, 100])}\n")

    // A row that's far from the target can't have its name.
    around = Cuboid { ..area, width: area.width + 40_000, depth: area.depth + 40_000 }
    for edit block in blocks {
      center = Point { x: block.shape.x, y: block.shape.y, z: area.base }
      if block.building == name and not around.contains(center) { block.building.add(" annex") }
    }
  }

  write_blocks(blocks)
  write_file("t", text)
}

// Adds parts and grades to a random site's targets, in any order. The parts often overlap.
fn write_parts_and_grades(edit maker: Maker) {
  var text = scenarios.read_file("t") else panic("the site has targets"), grades = List<Text>()
  firsts = text.lines()[1..].map(row => row.split(',').map(cell => "{cell}"))
  for _ in 0..maker.below(5) {
    cells = firsts[maker.below(2)]
    text.add("{cells[0]},{box_cells(maker.cuboid())},{cells[8]},{cells[9]}\n")
  }

  for threshold in ["0.1", "10", "33.3", "33.4", "60", "80", "99.9"] {
    row = "{firsts[maker.below(2)][0]},Grade {threshold},{threshold}"
    grades.insert(maker.below(grades.size + 1), row)
  }

  write_file("t", text)
  write_grades(grades.map(row => row[..]))
}

test "an ordinary run prints what a plain one does" (seed: u32) with scenarios {
  with_no_files(() => {
    var maker = Maker(seed)
    write_site(edit maker)
    limits = "--points {maker.pick([1, 4, 4, 20])} --names {maker.pick([1, 2, 9])}"
    command = "w t b --on {maker.pick([2025, 2027, 2029])}-01-01 --span 20000000 {limits}"
    ran = run_command(command)
    expect ran.exit_code == 0
    expect ran == run_command("{command} --plain")
  })
}

test "with parts and grades, an ordinary run prints what a plain one does" (seed: u32)
    with scenarios {
  with_no_files(() => {
    var maker = Maker(seed)
    write_site(edit maker)
    write_parts_and_grades(edit maker)
    command = "w t b --on 2027-01-01 --span 20000000 --grades g --points {maker.pick([5, 6, 20])}"
    ran = run_command(command)
    expect ran.exit_code == 0
    expect ran == run_command("{command} --plain")
  })
}
