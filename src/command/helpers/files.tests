// Writes the command's files. Windows go in w, targets in t, buildings in b and grades in g.
import server/scenarios { write_file }
import /src/geometry { Cuboid, Direction }
import /src/samples { building_header, target_header, window_header }
import /src/site { Block }

// Rows that several topics use. The mall is a building, and the rest are targets.
pub const sea = "Sea,0,2000,4000,2000,0,0,0,Sea view,50"
pub const strip_of_sea = "Sea,0,1000,1000,0,0,0,0,Sea view,50"
pub const lagoon = "Lagoon,0,2000,6000,2000,0,0,0,Water view,25"
pub const far_tower = "Creek Tower,0,2000,60,60,0,0,600,Tower view,50"
pub const mall = "Mall,0,100,2000,10,0,0,20,"

pub fn canal_in_six_parts() -> Text {
  List.filled_by(6, at => "Canal,{100 * at - 250},300,100,40,0,0,0,Canal view,50\n").join("")
}

// Unicode's spaces, apart from the line breaks.
pub const spaces =
  " \t\u{a0}\u{1680}\u{2000}\u{2001}\u{2002}\u{2003}\u{2004}\u{2005}\u{2006}\u{2007}"
    + "\u{2008}\u{2009}\u{200a}\u{202f}\u{205f}\u{3000}"

// Replaces the three files with these rows.
pub fn write_rows(window_rows: [Str], target_row: Str, building_rows: [Str] = []) {
  write_file("w", window_header + window_rows.join("\n"))
  write_file("t", target_header + target_row)
  write_file("b", building_header + building_rows.join("\n"))
}

pub fn write_grades(rows: [Str]) {
  write_file("g", "target,label,threshold\n" + rows.join("\n"))
}

pub fn write_blocks(blocks: [Block]) {
  var text = copy building_header
  for block in blocks {
    completion = block.completion.map(date => "{date}") else ""
    text.add("{block.building},{box_cells(block.shape)},{completion}\n")
  }

  write_file("b", text)
}

pub fn meters(centimeters: Int) -> Text { (F64(centimeters) / 100.0).to_fixed(2) }

pub fn degrees(direction: Direction) -> Text {
  angle = F64(direction.east).atan2(F64(direction.north)).to_degrees()
  (if angle < 0.0 { angle + 360.0 } else { angle }).to_fixed(0)
}

pub fn box_cells(box: Cuboid) -> Text {
  plan = "{meters(box.x)},{meters(box.y)},{meters(box.width)},{meters(box.depth)}"
  "{plan},{degrees(box.bearing)},{meters(box.base)},{meters(box.top)}"
}
