// All the apartments, packed small. They come in the order of their first rows.
import parallel
import ./geometry { Window }
import ./panes { Packed, Pane }
import ./spans { Span, fits, is_too_wide }

// Windows that are within this many centimeters each way are taken to be on one tower.
const tower_size = 7000

fn is_same_tower(east: Int, north: Int) -> Bool { max(east.abs(), north.abs()) <= tower_size }

// Says how many of the first apartments are on one tower, up to `most`.
pub fn count_neighbors(apartments: [List<Window>], most: Size) -> Size {
  (anchor, limit) = (apartments[0][0], min(most, apartments.size))
  for at in 1..limit {
    if not apartments[at].all(w => is_same_tower(w.x - anchor.x, w.y - anchor.y)) { return at }
  }

  limit
}

// Apartments that one core takes at a time.
pub type Batch {
  pub readonly first: Size,
  packed: Packed,
  strays: List<(Size, Pane)> = [],  // windows that came after another apartment's, and their owners
}

// Returns each apartment's windows.
pub fn Batch.unpack(self) -> List<List<Window>> {
  var apartments = @packed.unpack()
  for (owner, pane) in @strays { apartments[owner].push(pane.window()) }
  apartments
}

// A batch has this many apartments, and up to twice as many if that keeps a tower together.
const batch_size = 96

// The apartments' names. They're on small pages, since one list would leave a trail as it grew.
pub type Names {
  pages: List<Page> = [],
  size: Size = 0,
  all: ProofOnly<List<List<u8>>> = proof_only([]),
}
  claim @all.size == @size and @pages.size == (@size + page_size - 1) / page_size
  claim @size % page_size == 0 or @pages[@size / page_size].is_filled_to(@size % page_size)
  claim every i in 0..@size { @pages[i / page_size].has_name(i % page_size, @all[i]) }

const page_size = 256

data Page { bytes: List<u8>, ends: [u32; page_size + 1] }

spec fn Page.is_filled_to(self, at: Int) -> Bool {
  0 <= at <= page_size and @ends[at] == @bytes.size
}

spec fn Page.has_name(self, at: Int, name: [u8]) -> Bool {
  0 <= at < page_size
    and @ends[at] <= @ends[at + 1] <= @bytes.size
    and @bytes[@ends[at]..@ends[at + 1]] == name
}

pub inline fn Names.get(self, apartment: Size) -> [u8] {
  claim if apartment < @all.size { result == @all[apartment] }

  (page, at) = (@pages[apartment / page_size], apartment % page_size)
  page.bytes[page.ends[at]..page.ends[at + 1]]
}

fn Names.push(edit self, name: [u8]) {
  claim @all == old @all + [copy name]

  if @size % page_size == 0 {
    var page = Page { bytes: [], ends: [0; page_size + 1] }
    page.bytes.reserve_exact(@pages.last()?.bytes.size else 0)
    @pages.push(page)
  }

  edit page = @pages[@size / page_size]
  page.bytes.extend(name)
  page.ends[@size % page_size + 1] = u32(page.bytes.size)
  @size += 1
  if @size % page_size == 0 { page.bytes.shrink_to_fit() }

  @all = proof_only(@all + [copy name])
}

pub data Apartments { names: Names, batches: List<Batch> }

pub spec fn Apartments.all_fit(self, span: Int) -> Bool {
  every batch in @batches { batch.all_fit(span) }
}

spec fn Batch.all_fit(self, span: Int) -> Bool {
  every windows in @unpack() { fits(windows, span) }
}

// Returns the apartment's number.
pub fn Apartments.first_too_wide(self, span: Span) -> Size? {
  claim (result is none) == @all_fit(span)

  found = parallel.map(@batches, batch => batch.first_too_wide(span))
  try found.first_where(number => number is not none)
}

fn Batch.first_too_wide(self, span: Span) -> Size? {
  claim (result is none) == @all_fit(span)

  @first + try @unpack().find_where(windows => is_too_wide(windows, span))
}

// Gathers each apartment's windows from anywhere in a file.
pub type Gatherer {
  names: Names = Names {},
  batches: List<Batch> = [],

  // These are for the batch that's being filled.
  first: Size = 0,
  packed: Packed = Packed(),

  // A hash table of apartments, which is at most half full. It has their numbers plus one, and is
  // much smaller than a Map, which would need its own copy of each name.
  table: List<u32> = List.filled(64, 0),
  strays: List<(Size, Pane)> = [],  // with their apartments
}

pub fn Gatherer.new() -> Gatherer { Gatherer {} }

pub fn Gatherer.add(edit self, name: [u8], panes: [Pane]) {
  require panes.size > 0

  slot = @slot_for(name)
  if @table[slot] != 0 {
    for pane in panes { @strays.push((@table[slot] - 1, pane)) }
    return
  }

  continues_tower =
    is_same_tower(Int(panes[0].x) - @packed.last.x, Int(panes[0].y) - @packed.last.y)
  most = if continues_tower { 2 * batch_size } else { batch_size }
  if @names.size - @first >= most { @end_batch() }
  @packed.push(panes)
  @names.push(name)
  @table[slot] = u32(@names.size)
  if 2 * @names.size >= @table.size { @grow_table() }
}

fn Gatherer.end_batch(edit self) {
  @batches.push(Batch { first: @first, packed: copy @packed })
  @first = @names.size
  @packed.clear()
}

// Returns where the name is in the table, or else where it belongs.
fn Gatherer.slot_for(self, name: [u8]) -> Size {
  var slot = Int(hash(name) >> 8) & (@table.size - 1)
  while @table[slot] != 0 and @names.get(@table[slot] - 1) != name {
    slot = (slot + 1) & (@table.size - 1)
  }

  slot
}

fn Gatherer.grow_table(edit self) {
  @table = List.filled(2 * @table.size, 0)
  for apartment in 0..@names.size {
    @table[@slot_for(@names.get(apartment))] = u32(apartment + 1)
  }
}

fn hash(name: [u8]) -> u64 {
  var mixed = u64(name.size)
  for word in name.chunks(8) {
    mixed = (mixed ^ word.load_le64_padded()) *% 0x9e37_79b9_7f4a_7c15
    mixed ^= mixed >> 32
  }

  (mixed *% 0xd6e8_feb8_6659_fd93) >> 16
}

pub fn Gatherer.finish(take self) -> Apartments {
  if @names.size > @first { @end_batch() }
  for (apartment, pane) in @strays {
    at = @batches.partition_point(batch => batch.first <= apartment) - 1
    @batches[at].strays.push((apartment - @batches[at].first, pane))
  }

  Apartments { names: @names, batches: @batches }
}
