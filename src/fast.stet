// The fast survey. It puts up the city's blocks in order of date, and keeps a mask of the sight
// lines that are still clear.
import masks
import time
import ./bundle { Bundle, Obstacle, Patch, lanes }
import ./fan { ColumnGroup, Fans }
import ./geometry { Point, Window }
import ./plain
import ./site { Block, Target }
import ./view { Loss, Obstruction, View, ranked }

// The blocks in order of `due`, with each building's together.
pub type City { blocks: List<Block>, columns: List<ColumnGroup>, today: time.Date }

pub fn City.new(blocks: [Block], today: time.Date) -> City {
  in_order = blocks.sorted_by(block => (due(block, today), block.building[..]))
  columns = in_order.chunks(lanes).map(group => ColumnGroup(group.map(block => block.shape)))
  City { blocks: in_order, columns, today }
}

// Everything that stands already goes up together, today.
fn due(block: Block, today: time.Date) -> time.Date {
  if block.completion is some(date) and date > today { date } else { today }
}

// A target, with its points in patches.
pub type Aim { target: Target, patches: List<Patch> }

pub fn Aim.new(target: Target) -> Aim {
  var points = copy target.points
  gather_neighbors(edit points)
  Aim { target, patches: points.chunks(lanes).map(neighbors => Patch(neighbors)) }
}

// Orders the points so that each patch is compact, and has a narrow fan, by halving them along
// their longest side.
fn gather_neighbors(edit points: [Point]) {
  if points.size <= lanes { return }

  longest = [0, 1, 2].max_by(axis => extent(points, axis)) else panic("there are three axes")
  points.sort_by_int(point => coordinate(point, longest))
  middle = (points.size / 2).round_up(lanes)
  gather_neighbors(edit points[..middle])
  gather_neighbors(edit points[middle..])
}

fn coordinate(point: Point, axis: Int) -> Int { [point.x, point.y, point.z][axis] }

fn extent(points: [Point], axis: Int) -> Int {
  places = points.map(point => coordinate(point, axis))
  (places.max() else 0) - (places.min() else 0)
}

// One window's sight lines, with a bundle and two masks for each patch.
type Outlook {
  eye: Point,
  bundles: List<Bundle>,
  fans: Fans,
  near: List<u64>,       // a bit for each block of the city, which is set if it may be in the way
  was_clear: List<u64>,  // before the date that's going up
  clear: List<u64>,
}

fn Outlook.new(window: Window, aim: Aim, city: City) -> Outlook {
  bundles = aim.patches.map(patch => Bundle(window, patch))
  facing = bundles.map(bundle => bundle.facing)
  fans = Fans(window.eye(), window.facing, bundles)
  near = if facing.any(mask => mask != 0) {
    fans.boxes_near(city.columns)
  } else {
    List.filled(city.columns.size, u64(0))
  }

  Outlook { eye: window.eye(), bundles, fans, near, was_clear: facing, clear: facing }
}

// Calls `on_cut` with each patch in which the box cuts lines that were clear, and their mask.
fn Outlook.put_up(edit self, city: City, index: Size, aim: Aim, on_cut: fn(Int, u64)) {
  (group, lane) = (index / lanes, index % lanes)
  if ((@near[group] >> lane) & 1) == 0 { return }

  obstacle = Obstacle(city.blocks[index].shape, @eye)
  @fans.each_bundle_near(city.columns[group].column(lane, @eye), at => {
    if @was_clear[at] == 0 { return }
    cut = @bundles[at].blocked(obstacle, aim.patches[at], @was_clear[at])
    @clear[at] &= ~cut
    if cut != 0 { on_cut(at, cut) }
  })
}

// An apartment's view of a target while the city goes up.
type Progress {
  outlooks: List<Outlook>,
  seen: List<u64>,  // for each patch, the points that were visible before the date that's going up
  suspects: List<Text>,  // the buildings of that date that have cut a line
  cuts: List<u64>,  // for each suspect and then each patch, the points whose lines it cut
}

fn Progress.new(windows: [Window], aim: Aim, city: City) -> Progress {
  outlooks = windows.map(window => Outlook(window, aim, city))
  seen = List.filled_by(aim.patches.size, at => seen_in(outlooks, at))
  Progress { outlooks, seen, suspects: [], cuts: [] }
}

fn seen_in(outlooks: [Outlook], patch: Int) -> u64 {
  var seen: u64 = 0
  for outlook in outlooks { seen |= outlook.clear[patch] }
  seen
}

fn Progress.visible(self) -> Int { @seen.sum(mask => mask.count_ones()) }

// Returns the places in the city of the blocks that may be in any window's way, in order.
fn Progress.blocks_near(self, city: City) -> List<Size> {
  var found = List<Size>()
  for group in 0..city.columns.size {
    var near: u64 = 0
    for outlook in @outlooks { near |= outlook.near[group] }
    while near != 0 {
      found.push(group * lanes + masks.first_set_bit(near))
      near = masks.clear_first_set_bit(near)
    }
  }

  found
}

fn Progress.put_up(edit self, city: City, index: Size, aim: Aim) {
  block = city.blocks[index]
  if not block.can_hide(aim.target) { return }

  patches = aim.patches.size
  for edit outlook in @outlooks {
    outlook.put_up(city, index, aim, (at, cut) => {
      if @suspects.last() != block.building {
        @suspects.push(block.building)
        @cuts.grow_by(patches, 0)
      }

      @cuts[@cuts.size - patches + at] |= cut
    })
  }
}

// Ends a date, and returns the buildings that are to blame for the points that it lost.
fn Progress.end_date(edit self) -> List<Obstruction> {
  var obstructions = List<Obstruction>()
  if @suspects.is_empty() { return obstructions }

  for edit outlook in @outlooks { outlook.was_clear.copy_from(outlook.clear) }
  for at, edit seen in @seen { seen = seen_in(@outlooks, at) }
  for i, building in take replace(edit @suspects, []) {
    var hidden = 0
    for at, seen in @seen { hidden += (@cuts[i * @seen.size + at] & ~seen).count_ones() }
    obstructions.push(Obstruction { building, hidden })
  }

  @cuts.clear()
  ranked(obstructions)
}

pub fn City.survey(self, windows: [Window], aim: Aim) -> View {
  var progress = Progress(windows, aim, self)
  facing = progress.visible()
  var visible = facing, obstructions = List<Obstruction>(), losses = List<Loss>()
  near = progress.blocks_near(self)
  for same_date in near.chunks_by(index => due(@blocks[index], @today)) {
    for index in same_date { progress.put_up(self, index, aim) }
    culprits = progress.end_date()
    if culprits.is_empty() { continue }

    date = due(@blocks[same_date[0]], @today)
    if date == @today {
      (visible, obstructions) = (progress.visible(), culprits)
    } else {
      losses.push(Loss { date, visible: progress.visible(), obstructions: culprits })
    }
  }

  // allow(slow-guard): a view has few losses, and this stops a bug from printing a view that grows.
  View { points: aim.target.points.size, facing, visible, obstructions, losses }
}

// This is one view from start to finish. A run makes each City and Aim once, and shares them.
pub fn survey(windows: [Window], target: Target, blocks: [Block], today: time.Date) -> View {
  tested claim same as plain.survey

  City(blocks, today).survey(windows, Aim(target))
}
