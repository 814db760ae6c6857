// A bank of windows, and which of their lines to a patch are still clear.
import masks
import ./beam { Beam }
import ./crowd { Bank, Lines, Stand, bank_size, windows_where }
import ./geometry { Window }
import ./patches { Patch }
import ./rows { each_bit }
import ./tally { Marks, group_size }

// An apartment's place in its group.
pub type Owner = u8 where it < group_size

type Seat = u16 where it < bank_size

pub type Outlook {
  pub readonly bank: Bank = Bank {},
  pub readonly rights: [F32; bank_size] = [0.0; bank_size],  // of the patch's beam, for each eye
  pub readonly was_clear: Lines = [0; bank_size],            // before the date that's going up
  clear: Lines = [0; bank_size],
  pub readonly open: u64 = 0,  // the windows that may have had a clear line

  // Each apartment's windows are the seats from `first` to `last`, if it's `present`.
  first: [Seat; group_size] = [0; group_size],
  last: [Seat; group_size] = [0; group_size],
  present: Marks = [0; group_size],
  most_windows: Int = 0,
}

pub fn Outlook.new() -> Outlook { Outlook {} }

// An apartment's windows have to be added one after another.
pub inline fn Outlook.add(edit self, from: Bank, w: masks.Lane64, owner: Owner) {
  require @bank.size < bank_size

  seat = u16(@bank.size)
  @first[owner] = if @present[owner] == 0 { seat } else { @first[owner] }
  (@last[owner], @present[owner]) = (seat, 0xffff)
  @most_windows = max(@most_windows, Int(seat) - @first[owner] + 1)
  @bank.add_from(from, w)
}

// Starts a patch, with all the lines that are in front of their walls clear.
pub inline fn Outlook.face(
  edit self,
  beam: Beam,
  stand: Stand,
  patch: Patch,
  windows: [Window],
  is_faced_by_all: Bool,
) {
  beam.place_eyes(@bank, edit @rights)
  used = @bank.used()
  (some_of, all_of) = if is_faced_by_all { (used, used) } else { beam.facing(@bank, stand) }
  @clear = chosen(all_of, [patch.used; bank_size], [0; bank_size])
  each_bit(some_of & ~all_of, w => { @clear[w] = patch.faced_by(windows[@bank.window[w]]) })
  @was_clear = @clear
  @open = some_of
}

// Takes each window's lines from `a` if its bit is set, and otherwise from `b`.
inline fn chosen(windows: u64, a: Lines, b: Lines) -> Lines {
  (low, high) = (u32.wrap(windows), u32(windows >> 32))
  var lines = [u16(0); bank_size]
  for w in 0..32 {
    lines[w] = if ((low >> w) & 1) != 0 { a[w] } else { b[w] }
  }

  for w in 0..32 {
    lines[w + 32] = if ((high >> w) & 1) != 0 { a[w + 32] } else { b[w + 32] }
  }

  lines
}

// Returns the points at the ends of each apartment's lines.
inline fn Outlook.ends(self, lines: Lines) -> Marks {
  var marks = [u16(0); group_size], seats = copy @first
  for _ in 0..@most_windows {
    for a in 0..group_size { marks[a] |= lines[Int(seats[a])] }
    for a in 0..group_size { seats[a] = min(seats[a] + 1, @last[a]) }
  }

  for a in 0..group_size { marks[a] &= @present[a] }
  marks
}

// Cuts the lines `hits` of the windows that were `tested`, and all the lines of those `covered`.
// Returns the points whose lines had been clear.
pub inline fn Outlook.cut(edit self, tested: u64, hits: Lines, covered: u64) -> Marks {
  // A box never clears a line.
  claim every w in 0..bank_size { (@clear[w] & ~(old @clear)[w]) == 0 }

  blocked = chosen(covered, [0xffff; bank_size], chosen(tested, hits, [0; bank_size]))
  var lines = [u16(0); bank_size], clear = [u16(0); bank_size]
  for w in 0..bank_size {
    (lines[w], clear[w]) = (@was_clear[w] & blocked[w], @clear[w] & ~blocked[w])
  }

  @clear = clear
  @ends(lines)
}

pub inline fn Outlook.end_date(edit self) {
  @was_clear = @clear
  @open = windows_where(w => @clear[w] != 0)
}

// Adds the points that each apartment has a clear line to.
pub inline fn Outlook.add_seen(self, edit seen: Marks) {
  marks = @ends(@clear)
  for a in 0..group_size { seen[a] |= marks[a] }
}
