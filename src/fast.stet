// The fast survey. It puts up the city's blocks in order of date, and keeps a mask of the sight
// lines that are still clear.
import time
import ./bundle { Bundle, Obstacle, Patch, lanes }
import ./geometry { Cuboid, Point, Window }
import ./plain
import ./site { Block, Target }
import ./view { Loss, Obstruction, View, ranked }

// The blocks in order of `due`, with each building's together.
pub type City { blocks: List<Block>, today: time.Date }

pub fn City.new(blocks: [Block], today: time.Date) -> City {
  City { blocks: blocks.sorted_by(block => (due(block, today), block.building[..])), today }
}

// Everything that stands already goes up together, today.
fn due(block: Block, today: time.Date) -> time.Date {
  if block.completion is some(date) and date > today { date } else { today }
}

// A target, with its points in patches.
pub type Aim { target: Target, patches: List<Patch> }

pub fn Aim.new(target: Target) -> Aim {
  Aim { target, patches: target.points.chunks(lanes).map(points => Patch(points)) }
}

// One window's sight lines, with a bundle and two masks for each patch.
type Outlook {
  eye: Point,
  bundles: List<Bundle>,
  was_clear: List<u64>,  // before the date that's going up
  clear: List<u64>,
}

fn Outlook.new(window: Window, aim: Aim) -> Outlook {
  bundles = aim.patches.map(patch => Bundle(window, patch))
  facing = bundles.map(bundle => bundle.facing)
  Outlook { eye: window.eye(), bundles, was_clear: facing, clear: facing }
}

// Calls `on_cut` with each patch in which the box cuts lines that were clear, and their mask.
fn Outlook.put_up(edit self, shape: Cuboid, aim: Aim, on_cut: fn(Int, u64)) {
  obstacle = Obstacle(shape, @eye)
  for at, patch in aim.patches {
    if @was_clear[at] == 0 { continue }
    cut = @bundles[at].blocked(obstacle, patch, @was_clear[at])
    @clear[at] &= ~cut
    if cut != 0 { on_cut(at, cut) }
  }
}

// An apartment's view of a target while the city goes up.
type Progress {
  outlooks: List<Outlook>,
  seen: List<u64>,  // for each patch, the points that were visible before the date that's going up
  suspects: List<Text>,  // the buildings of that date that have cut a line
  cuts: List<u64>,  // for each suspect and then each patch, the points whose lines it cut
}

fn Progress.new(windows: [Window], aim: Aim) -> Progress {
  outlooks = windows.map(window => Outlook(window, aim))
  seen = List.filled_by(aim.patches.size, at => seen_in(outlooks, at))
  Progress { outlooks, seen, suspects: [], cuts: [] }
}

fn seen_in(outlooks: [Outlook], patch: Int) -> u64 {
  var seen: u64 = 0
  for outlook in outlooks { seen |= outlook.clear[patch] }
  seen
}

fn Progress.visible(self) -> Int { @seen.sum(mask => mask.count_ones()) }

fn Progress.put_up(edit self, block: Block, aim: Aim) {
  patches = aim.patches.size
  for edit outlook in @outlooks {
    outlook.put_up(block.shape, aim, (at, cut) => {
      if @suspects.last() != block.building {
        @suspects.push(block.building)
        @cuts.grow_by(patches, 0)
      }

      @cuts[@cuts.size - patches + at] |= cut
    })
  }
}

// Ends a date, and returns the buildings that are to blame for the points that it lost.
fn Progress.end_date(edit self) -> List<Obstruction> {
  var obstructions = List<Obstruction>()
  if @suspects.is_empty() { return obstructions }

  for edit outlook in @outlooks { outlook.was_clear.copy_from(outlook.clear) }
  for at, edit seen in @seen { seen = seen_in(@outlooks, at) }
  for i, building in take replace(edit @suspects, []) {
    var hidden = 0
    for at, seen in @seen { hidden += (@cuts[i * @seen.size + at] & ~seen).count_ones() }
    obstructions.push(Obstruction { building, hidden })
  }

  @cuts.clear()
  ranked(obstructions)
}

pub fn City.survey(self, windows: [Window], aim: Aim) -> View {
  var progress = Progress(windows, aim)
  facing = progress.visible()
  var visible = facing, obstructions = List<Obstruction>(), losses = List<Loss>()
  for blocks in @blocks.chunks_by(block => due(block, @today)) {
    for block in blocks {
      if block.can_hide(aim.target) { progress.put_up(block, aim) }
    }

    culprits = progress.end_date()
    if culprits.is_empty() { continue }

    date = due(blocks[0], @today)
    if date == @today {
      (visible, obstructions) = (progress.visible(), culprits)
    } else {
      losses.push(Loss { date, visible: progress.visible(), obstructions: culprits })
    }
  }

  View { points: aim.target.points.size, facing, visible, obstructions, losses }
}

// This is one view from start to finish. A run makes each City and Aim once, and shares them.
pub fn survey(windows: [Window], target: Target, blocks: [Block], today: time.Date) -> View {
  tested claim same as plain.survey

  City(blocks, today).survey(windows, Aim(target))
}
