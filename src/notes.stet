// The timeline has to wait for the last apartment, so until then its lines are kept as numbers, in
// about a twelfth of the room.
import ./numbers { Numbers }

pub type Thousandths = Int where 0 <= it <= 1000

pub data Hider { building: Size, hidden: Thousandths }

// Whose view falls, and by how much.
pub data Drop {
  apartment: Size,
  target: Size,
  before: Thousandths,
  after: Thousandths,
  ends_label: Bool,
} where after <= before

// One line of the timeline.
pub data Note { drop: Drop = no_drop, named: List<Hider> = [], unnamed: Size = 0 }

const no_drop = Drop { apartment: 0, target: 0, before: 0, after: 0, ends_label: false }

// Usually one building hides all that's lost, and only its number has to be kept.
inline fn Note.is_simple(self) -> Bool {
  @unnamed == 0 and @named.size == 1 and @named[0].hidden == @drop.before - @drop.after
}

// An odd step counts from the apartment of the note before. The first is even, so that lists of
// notes can be joined.
pub data Entry { step: u64, note: Note }

pub type Notes {
  numbers: Numbers = Numbers(),
  last_apartment: Size? = none,
  pub readonly entries: ProofOnly<List<Entry>> = proof_only([]),
}
  claim @numbers.items == @entries.flat_map(entry_numbers) and has_right_steps(@entries)
  claim if @last_apartment is some(number) {
    @entries.size > 0 and @entries[@entries.size - 1].note.drop.apartment == number
  }

pub fn Notes.new() -> Notes { Notes {} }

pub fn Notes.byte_count(self) -> Size {
  claim (result == 0) == @entries.is_empty()

  @numbers.byte_count()
}

pub fn Notes.reserve(edit self, byte_count: Size) { @numbers.reserve(byte_count) }

// Apartments have to come in order.
pub fn Notes.push(edit self, note: Note) {
  claim @entries.size == old @entries.size + 1 and @entries[old @entries.size].note == note
  claim @entries[..old @entries.size] == old @entries

  apartment = note.drop.apartment
  step = u64(if @last_apartment is some(last) { 2 * (apartment - last) + 1 } else { 2 * apartment })
  put_drop(edit @numbers, step, note)
  put_hiders(edit @numbers, note)
  @last_apartment = apartment
  @entries = proof_only(@entries + [Entry { step, note }])
}

pub fn Notes.extend(edit self, more: Notes) {
  claim @entries == old @entries + more.entries

  @numbers.extend(more.numbers)
  @last_apartment = none
  @entries = proof_only(@entries + more.entries)
}

inline fn subject(note: Note) -> u64 {
  u64(4 * note.drop.target + 2 * Int(note.is_simple()) + Int(note.drop.ends_label))
}

inline fn put_drop(edit out: Numbers, step: u64, note: Note) {
  claim out.items == old out.items + drop_numbers(step, note)

  out.push(step)
  out.push(subject(note))
  out.push(u64(note.drop.after))
  out.push(u64(note.drop.before - note.drop.after))
}

inline fn put_hiders(edit out: Numbers, note: Note) {
  claim out.items == old out.items + hiders_numbers(note)

  if note.is_simple() {
    out.push(u64(note.named[0].building))
    return
  }

  out.push(u64(note.unnamed))
  out.push(u64(note.named.size))
  for hider in note.named {
    out.push(u64(hider.building))
    out.push(u64(hider.hidden))
  }
}

// Goes through a list's notes. `note` is the last of the `count` that have been read.
pub type Reader {
  input: numbers.Reader,
  pub readonly note: Note = Note {},
  pub readonly count: Size = 0,
  pub readonly entries: ProofOnly<List<Entry>>,
}
  claim has_right_steps(@entries)
  claim @count <= @entries.size and @input.rest == @entries[@count..].flat_map(entry_numbers)
  claim @count == 0 or (@count <= @entries.size and @note == @entries[@count - 1].note)

pub fn Notes.reader(self) -> Reader {
  claim result.entries == @entries and result.count == 0

  Reader { input: @numbers.reader(), entries: @entries }
}

// Returns false if there's no next note.
pub inline fn Reader.advance(edit self) -> Bool {
  claim result == (old @count < @entries.size) and @count == old @count + Int(result)
  claim @entries == old @entries

  if @input.is_done() { return false }

  spec entry = @entries[@count]
  spec later = @entries[@count + 1..].flat_map(entry_numbers)
  (drop, is_simple) = read_drop(
    edit @input,
    @note.drop.apartment,
    proof_only(entry),
    proof_only(hiders_numbers(entry.note) + later),
  )
  @note.drop = drop
  read_hiders(edit @input, edit @note, is_simple, proof_only(entry.note), proof_only(later))
  @count += 1
  true
}

inline fn read_drop(
  edit input: numbers.Reader,
  last: Size,
  entry: ProofOnly<Entry>,
  later: ProofOnly<List<u64>>,
) -> (Drop, Bool) {
  proved require input.rest == drop_numbers(entry.step, entry.note) + later
  proved require entry.starts_afresh() or entry.steps_from(last)
  claim result.0 == entry.note.drop and result.1 == entry.note.is_simple() and input.rest == later

  step = Int(input.next())
  flags = Int(input.next())
  after = Int(input.next())
  before = after + Int(input.next())
  apartment = step / 2 + (if step % 2 == 1 { last } else { 0 })
  (Drop { apartment, target: flags / 4, before, after, ends_label: flags % 2 == 1 }, flags % 4 >= 2)
}

inline fn read_hiders(
  edit input: numbers.Reader,
  edit note: Note,
  is_simple: Bool,
  written: ProofOnly<Note>,
  later: ProofOnly<List<u64>>,
) {
  proved require note.drop == written.drop and is_simple == written.is_simple()
  proved require input.rest == hiders_numbers(written) + later
  claim note == written and input.rest == later

  note.named.clear()
  if is_simple {
    note.unnamed = 0
    note.named.push(Hider {
      building: Int(input.next()),
      hidden: note.drop.before - note.drop.after,
    })

    return
  }

  note.unnamed = Int(input.next())
  count = Int(input.next())
  for i in 0..count {
    invariant note.named == written.named[..i]
    invariant input.rest == written.named[i..].flat_map(hider_numbers) + later

    prove input.rest
      == hider_numbers(written.named[i]) + written.named[i + 1..].flat_map(hider_numbers) + later
    building = Int(input.next())
    note.named.push(Hider { building, hidden: Int(input.next()) })
  }
}

spec fn Entry.starts_afresh(self) -> Bool { Int(@step) == 2 * @note.drop.apartment }

spec fn Entry.steps_from(self, last: Int) -> Bool {
  Int(@step) == 2 * (@note.drop.apartment - last) + 1
}

spec fn has_right_steps(entries: [Entry]) -> Bool {
  every i in 0..entries.size {
    entries[i].starts_afresh()
      or (i > 0 and entries[i].steps_from(entries[i - 1].note.drop.apartment))
  }
}

spec fn drop_numbers(step: u64, note: Note) -> List<u64> {
  [step, subject(note), u64(note.drop.after), u64(note.drop.before - note.drop.after)]
}

spec fn hider_numbers(hider: Hider) -> List<u64> { [u64(hider.building), u64(hider.hidden)] }

spec fn hiders_numbers(note: Note) -> List<u64> {
  if note.is_simple() { return [u64(note.named[0].building)] }
  [u64(note.unnamed), u64(note.named.size)] + note.named.flat_map(hider_numbers)
}

spec fn entry_numbers(entry: Entry) -> List<u64> {
  claim result.size > 0

  drop_numbers(entry.step, entry.note) + hiders_numbers(entry.note)
}
