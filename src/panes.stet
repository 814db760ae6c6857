// Packs the windows of a run of apartments.
import leb128
import ./geometry { Direction, Window }
import ./numbers { Numbers, Reader }

// A Window, in the least room.
pub data Pane { x: i32, y: i32, z: i32, east: i32, north: i32 }

const no_pane = Pane { x: 0, y: 0, z: 0, east: 0, north: 0 }

pub fn Pane.new(window: Window) -> Pane {
  (east, north) = (i32(window.facing.east), i32(window.facing.north))
  Pane { x: i32(window.x), y: i32(window.y), z: i32(window.z), east, north }
}

pub inline fn Pane.window(self) -> Window {
  claim Pane(result) == self

  Window { x: @x, y: @y, z: @z, facing: Direction.of_parts(@east, @north) }
}

pub proof fn a_pane_loses_nothing(a: Window, b: Window) {
  claim if Pane(a) == Pane(b) { a == b }
}

// For each apartment, how many windows it has, and then how each differs from the one before.
pub type Packed {
  numbers: Numbers = Numbers(),
  pub readonly last: Pane = no_pane,
  pub readonly apartments: ProofOnly<List<List<Pane>>> = proof_only([]),
}
  claim @numbers.items == run_numbers(no_pane, @apartments)
  claim @last == run_end(no_pane, @apartments)
  claim every panes in @apartments { panes.size <= 1 << 56 }

pub fn Packed.new() -> Packed { Packed {} }

pub fn Packed.clear(edit self) {
  @numbers.clear()
  (@last, @apartments) = (no_pane, proof_only([]))
}

pub fn Packed.push(edit self, panes: [Pane]) {
  claim @apartments == old @apartments + [copy panes]

  proof one_more_apartment(no_pane, @apartments, panes)
  @numbers.push(u64(panes.size))
  put_panes(edit @numbers, edit @last, panes)
  @apartments = proof_only(@apartments + [copy panes])
}

fn put_panes(edit out: Numbers, edit last: Pane, panes: [Pane]) {
  claim out.items == old out.items + pane_numbers(old last, panes)
  claim last == (panes.last() else old last)

  for i, pane in panes {
    invariant out.items + pane_numbers(last, panes[i..])
      == old out.items + pane_numbers(old last, panes)

    put_pane(edit out, last, pane)
    last = pane
  }
}

inline fn put_pane(edit out: Numbers, last: Pane, pane: Pane) {
  claim out.items == old out.items + steps(last, pane)

  out.push(step(last.x, pane.x))
  out.push(step(last.y, pane.y))
  out.push(step(last.z, pane.z))
  out.push(step(last.east, pane.east))
  out.push(step(last.north, pane.north))
}

inline fn step(from: i32, to: i32) -> u64 {
  claim leb128.from_zigzag(result) == Int(to) - from

  leb128.zigzag(Int(to) - from)
}

pub spec fn are_panes_of(panes: [Pane], windows: [Window]) -> Bool {
  panes.size == windows.size and every i in 0..panes.size { Pane(windows[i]) == panes[i] }
}

// Returns each apartment's windows.
pub fn Packed.unpack(self) -> List<List<Window>> {
  claim result.size == @apartments.size
  claim every i in 0..result.size { are_panes_of(@apartments[i], result[i]) }

  var found = List<List<Window>>(), reader = @numbers.reader(), last = no_pane
  while not reader.is_done() {
    invariant reader.rest == run_numbers(last, @apartments[found.size..])

    spec panes = @apartments[found.size]
    spec later = run_numbers(panes.last() else last, @apartments[found.size + 1..])
    count = Size(reader.next())
    found.push(read_windows(edit reader, edit last, count, proof_only(panes), proof_only(later)))
  }

  found
}

inline fn read_windows(
  edit reader: Reader,
  edit last: Pane,
  count: Size,
  panes: ProofOnly<List<Pane>>,
  later: ProofOnly<List<u64>>,
) -> List<Window> {
  proved require count == panes.size and reader.rest == pane_numbers(last, panes) + later
  claim are_panes_of(panes, result) and reader.rest == later
  claim last == (panes.last() else old last)

  var windows = List<Window>()
  windows.reserve_exact(count)
  for i in 0..count {
    invariant windows.size == i and every j in 0..i { Pane(windows[j]) == panes[j] }
    invariant reader.rest == pane_numbers(last, panes[i..]) + later

    last = read_pane(edit reader, last, proof_only(panes[i]))
    windows.push(last.window())
  }

  windows
}

inline fn read_pane(edit reader: Reader, last: Pane, pane: ProofOnly<Pane>) -> Pane {
  proved require reader.rest.size >= 5 and reader.rest[..5] == steps(last, pane)
  claim result == pane and reader.rest == (old reader.rest)[5..]

  x = read_step(edit reader, last.x)
  y = read_step(edit reader, last.y)
  z = read_step(edit reader, last.z)
  east = read_step(edit reader, last.east)
  Pane { x, y, z, east, north: read_step(edit reader, last.north) }
}

inline fn read_step(edit reader: Reader, from: i32) -> i32 {
  proved require not reader.rest.is_empty()
  claim result == from + leb128.from_zigzag((old reader.rest)[0])
  claim reader.rest == (old reader.rest)[1..]

  i32(Int(from) + leb128.from_zigzag(reader.next()))
}

spec fn steps(a: Pane, b: Pane) -> List<u64> {
  [step(a.x, b.x), step(a.y, b.y), step(a.z, b.z), step(a.east, b.east), step(a.north, b.north)]
}

spec fn pane_numbers(last: Pane, panes: [Pane]) -> List<u64> {
  if panes.is_empty() { [] } else { steps(last, panes[0]) + pane_numbers(panes[0], panes[1..]) }
}

spec fn run_numbers(last: Pane, run: [List<Pane>]) -> List<u64> {
  panes = run.first() else return []
  [u64.wrap(panes.size)] + pane_numbers(last, panes) + run_numbers(panes.last() else last, run[1..])
}

spec fn run_end(last: Pane, run: [List<Pane>]) -> Pane {
  panes = run.first() else return last
  run_end(panes.last() else last, run[1..])
}

proof fn one_more_apartment(last: Pane, run: [List<Pane>], panes: List<Pane>) {
  claim run_end(last, run + [panes]) == (panes.last() else run_end(last, run))
  claim run_numbers(last, run + [panes])
    == run_numbers(last, run) + [u64.wrap(panes.size)] + pane_numbers(run_end(last, run), panes)

  if run.first() is some(first) {
    one_more_apartment(first.last() else last, run[1..], panes)
    prove (run + [panes])[1..] == run[1..] + [panes]
  }
}
