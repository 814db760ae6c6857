// Random sites with two landmarks, the Fort and the Wheel, which apartment 402 looks at.
import time
import /src/samples { screen }
import /src/scenes { Maker }
import /src/site { Block }
import ./files { write_blocks, write_grades, write_rows }
import ./printed { PrintedFall, falls_in }

// Writes two targets in one place, and a few screens before them, which may have either's name.
pub fn write_landmarks(edit maker: Maker, threshold: Int) -> List<Block> {
  var blocks = List<Block>()
  for _ in 0..maker.below(7) {
    year = if maker.below(5) == 0 { none } else { 2027 + maker.below(4) }
    name = ["Fort", "Wheel", "Other"][maker.below(3)]
    blocks.push(screen(name, maker.below(8), 1 + maker.below(4), year))
  }

  rows = ["Fort", "Wheel"].map(name => "{name},0,200,100,0,0,0,0,{name} view,{threshold}\n")
  write_rows(["402,0,0,10,0"], rows.join(""))
  write_blocks(blocks)
  blocks
}

// Gives the Fort more grades, each named after its threshold, and returns all its thresholds.
pub fn write_fort_grades(edit maker: Maker) -> List<Int> {
  var more = List<Int>()
  for _ in 0..maker.below(6) {
    more.push_unique(maker.pick([10, 30, 31, 60, 70, 89, 90, 100]))
  }

  write_grades(more.map(threshold => "Fort,{threshold},{threshold}").map(row => row[..]))
  more + [50]
}

// A landmark is finished once all its rows are, however early they rose.
pub fn is_finished(landmark: Str, blocks: [Block], date: time.Date) -> Bool {
  own = blocks.filter(block => block.building == landmark)
  own.all(block => (block.completion else date) <= date)
}

pub fn fort_falls(report: Str) -> List<PrintedFall> {
  falls_in(report).filter(fall => fall.apartment == "402" and fall.target == "Fort")
}
