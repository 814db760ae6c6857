// All the apartments, packed small. They come in the order of their first rows.
import ./geometry { Direction, Window }

// A Window, in the least room.
pub data Pane { x: i32, y: i32, z: i32, east: i32, north: i32 }

pub fn Pane.new(window: Window) -> Pane {
  (east, north) = (i32(window.facing.east), i32(window.facing.north))
  Pane { x: i32(window.x), y: i32(window.y), z: i32(window.z), east, north }
}

fn Pane.window(self) -> Window {
  Window { x: @x, y: @y, z: @z, facing: Direction.of_parts(@east, @north) }
}

// Windows that are within this many centimeters each way are taken to be on one tower.
const tower_size = 7000

fn Pane.is_near(self, other: Pane) -> Bool {
  max((Int(@x) - other.x).abs(), (Int(@y) - other.y).abs()) <= tower_size
}

// Apartments that one core takes at a time, and their windows.
pub type Batch {
  pub readonly first: Size,
  ends: List<Size> = [],  // for each apartment, in `panes`
  panes: List<Pane> = [],
  strays: List<(Size, Pane)> = [],  // windows that came after another apartment's, and their owners
}

pub fn Batch.size(self) -> Size { @ends.size }

fn Batch.own(self, at: Size) -> [Pane] {
  @panes[(if at == 0 { 0 } else { @ends[at - 1] })..@ends[at]]
}

pub fn Batch.windows(self, at: Size) -> List<Window> {
  var windows = @own(at).map(pane => pane.window())
  for (owner, pane) in @strays[@strays.partition_point(stray => stray.0 < at)..] {
    if owner != at { break }
    windows.push(pane.window())
  }

  windows
}

// Returns the end of the run of neighbors that starts at `first`, and has at most `most` of them.
pub fn Batch.end_of_neighbors(self, first: Size, most: Size) -> Size {
  (anchor, limit) = (@own(first)[0], min(first + most, @size()))
  for at in first + 1..limit {
    if not @own(at).all(pane => pane.is_near(anchor)) { return at }
  }

  limit
}

// A batch has this many apartments, and up to twice as many if that keeps a tower together.
const batch_size = 128

// The apartments' names, one after another.
pub type Names { bytes: List<u8> = [], ends: List<Size> = [0] }

pub inline fn Names.get(self, apartment: Size) -> [u8] {
  @bytes[@ends[apartment]..@ends[apartment + 1]]
}

pub data Apartments { names: Names, batches: List<Batch> }

// Gathers each apartment's windows from anywhere in a file.
pub type Gatherer {
  names: Names = Names {},
  batches: List<Batch> = [],

  // A hash table of apartments, which is at most half full. It has their numbers plus one, and is
  // much smaller than a Map, which would need its own copy of each name.
  table: List<Size> = List.filled(64, 0),
}

pub fn Gatherer.new() -> Gatherer { Gatherer {} }

pub fn Gatherer.add(edit self, name: [u8], panes: [Pane]) {
  require panes.size > 0

  count = @names.ends.size - 1
  slot = @slot_for(name)
  if @table[slot] != 0 {
    @add_strays(@table[slot] - 1, panes)
    return
  }

  @table[slot] = count + 1
  @names.bytes.extend(name)
  @names.ends.push(@names.bytes.size)
  if 2 * (count + 1) >= @table.size { @grow_table() }
  if @needs_new_batch(panes[0]) {
    if edit @batches.last() is some(full) { full.panes.shrink_to_fit() }
    @batches.push(Batch { first: count })
  }

  edit batch = @batches[@batches.size - 1]
  batch.panes.extend(panes)
  batch.ends.push(batch.panes.size)
}

fn Gatherer.needs_new_batch(self, next: Pane) -> Bool {
  last = @batches.last() else return true
  last.size()
    >= (if next.is_near(last.panes[last.panes.size - 1]) { 2 * batch_size } else { batch_size })
}

fn Gatherer.add_strays(edit self, apartment: Size, panes: [Pane]) {
  at = @batches.partition_point(batch => batch.first <= apartment) - 1
  edit batch = @batches[at]
  for pane in panes { batch.strays.push((apartment - batch.first, pane)) }
}

// Returns where the name is in the table, or else where it belongs.
fn Gatherer.slot_for(self, name: [u8]) -> Size {
  var slot = Int(hash(name) >> 8) & (@table.size - 1)
  while @table[slot] != 0 and @names.get(@table[slot] - 1) != name {
    slot = (slot + 1) & (@table.size - 1)
  }

  slot
}

fn Gatherer.grow_table(edit self) {
  @table = List.filled(2 * @table.size, 0)
  for apartment in 0..@names.ends.size - 1 {
    @table[@slot_for(@names.get(apartment))] = apartment + 1
  }
}

fn hash(name: [u8]) -> u64 {
  var mixed = u64(name.size)
  for word in name.chunks(8) {
    mixed = (mixed ^ word.load_le64_padded()) *% 0x9e37_79b9_7f4a_7c15
    mixed ^= mixed >> 32
  }

  (mixed *% 0xd6e8_feb8_6659_fd93) >> 16
}

pub fn Gatherer.finish(take self) -> Apartments {
  for edit batch in @batches { batch.strays.sort_by_int(stray => stray.0) }
  Apartments { names: @names, batches: @batches }
}
