// Counts one target's points for a group of apartments, with an apartment in each lane.
import masks
import ./city { City }
import ./findings { Blame, Culprit, Fall, Findings, NameCount, Sight }
import ./rows { each_bit }

pub const group_size = 32

// For each apartment, a mask of a patch's points.
pub type Marks = [u16; group_size]

type Counts = [u32; group_size]

const zeros: Counts = [0; group_size]

pub type Tally {
  facing: Counts = zeros,
  visible: Counts = zeros,
  slots: List<u32>,  // for each account, its place in `accounts` and `counts`, or 0 if it has none
  used: Size = 1,    // how many places are taken. The rest of `counts` is zeros.
  accounts: List<u32> = [],
  counts: List<Counts> = [],

  // These are scratch space.
  standing: List<u32> = [],  // slots
  future: List<u32> = [],    // accounts
  ranking: List<List<u64>>,  // for each apartment
}

// Points whose lines an account's boxes have cut.
pub data Cut { marks: Marks, account: u32 }

pub fn Tally.new(city: City) -> Tally {
  Tally { slots: List.filled(city.account_count(), 0), ranking: List.filled(group_size, []) }
}

inline fn add_marks(edit counts: Counts, marks: Marks, except: Marks) {
  var sums = zeros
  for a in 0..group_size {
    sums[a] = counts[a] + u32((marks[a] & ~except[a]).count_ones())
  }

  counts = sums
}

pub inline fn Tally.add_patch(edit self, facing: Marks, visible: Marks) {
  add_marks(edit @facing, facing, [0; group_size])
  add_marks(edit @visible, visible, [0; group_size])
}

// Charges each cut's account with those of its points that aren't `seen`.
pub inline fn Tally.charge(edit self, cuts: [Cut], seen: Marks) {
  if @counts.size < @used + cuts.size {
    @counts.grow_to(@used + cuts.size, zeros)
    @accounts.grow_to(@used + cuts.size, 0)
  }

  // Whether an account is new is hard to guess, so this doesn't branch on it.
  var used = @used
  for cut in cuts {
    is_new = Int(@slots[cut.account] == 0)
    slot = @slots[cut.account] + is_new * used
    (@slots[cut.account], @accounts[used]) = (u32(slot), cut.account)
    used += is_new
    add_marks(edit @counts[slot], cut.marks, seen)
  }

  @used = used
}

// Returns the first `apartments` lanes' views, and starts again from zero.
pub fn Tally.finish(
  edit self,
  city: City,
  apartments: Int,
  points: Int,
  names: NameCount,
) -> Findings {
  require 0 <= apartments <= group_size

  var found = Findings { points }
  for slot in 1..@used {
    account = @accounts[slot]
    if city.is_standing(account) { @standing.push(u32(slot)) } else { @future.push(account) }
  }

  in_the_way = @shortlist(names)
  @future.sort()
  days = @future.chunks_by(account => city.future_account(account).day)
  for a in 0..apartments {
    blame = name_the_worst(edit found, edit @ranking[a], in_the_way[a], names)
    first_fall = found.falls.size
    var visible = Int(@visible[a])
    for accounts in days {
      lost = @counts[@slots[accounts[0]]][a]
      if lost == 0 { continue }

      for account in accounts[1..] {
        hidden = @counts[@slots[account]][a]
        if hidden > 0 {
          @ranking[a].push(rank(city.future_account(account).building, hidden))
        }
      }

      visible -= lost
      day = city.future_account(accounts[0]).day
      culprits = name_the_worst(edit found, edit @ranking[a], @ranking[a].size, names)
      found.falls.push(Fall { date: city.catalog.dates[day], day, visible, blame: culprits })
    }

    end_fall = found.falls.size
    found.sights.push(Sight {
      facing: @facing[a],
      visible: @visible[a],
      blame,
      first_fall,
      end_fall,
    })
  }

  for slot in 1..@used { (@slots[@accounts[slot]], @counts[slot]) = (0, zeros) }
  (@facing, @visible, @used) = (zeros, zeros, 1)
  @standing.clear()
  @future.clear()
  found
}

// Ranks sort with the worst building first.
inline fn rank(building: u32, hidden: u32) -> u64 { (u64(~hidden) << 32) | building }

// Empties `ranking`.
fn name_the_worst(edit found: Findings, edit ranking: List<u64>, count: Int, names: Int) -> Blame {
  if ranking.size > 1 { ranking.sort() }
  first = found.culprits.size
  for ranked in ranking.first_items(names) {
    found.culprits.push(Culprit { building: u32.wrap(ranked), hidden: ~u32(ranked >> 32) })
  }

  ranking.clear()
  Blame { first, end: found.culprits.size, count }
}

// For more names than this, it's as quick to sort all the buildings.
const most_shortlisted = 32

// Ranks at least the worst `names` of the standing buildings for each apartment, and returns how
// many are in its way.
simd fn Tally.shortlist(edit self, names: NameCount) -> Counts {
  var in_the_way = zeros, bar: Counts = [1; group_size]
  if @standing.is_empty() { return in_the_way }

  // These are each lane's highest counts so far, in order.
  var highest = List.filled(if names <= most_shortlisted { names } else { 0 }, bar)
  for slot in @standing {
    var row = copy @counts[slot]
    for a in 0..group_size { in_the_way[a] += min(row[a], 1) }
    if masks.bitmask_x32(a => row[a] > bar[a]) == 0 { continue }

    for edit high in highest {
      for a in 0..group_size {
        (bar[a], row[a]) = (max(high[a], row[a]), min(high[a], row[a]))
      }

      high = bar
    }
  }

  for slot in @standing {
    (account, row) = (@accounts[slot], @counts[slot])
    each_bit(masks.bitmask_x32(a => row[a] >= bar[a]), a => @ranking[a].push(rank(account, row[a])))
  }

  in_the_way
}
