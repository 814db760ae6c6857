// One crowd's lines to a few neighboring patches, which make a sector. It picks out the windows
// that face them and the boxes near their lines. Then for each patch it puts up those boxes in
// order of date.
//
// The work on a patch is split into short loops that seldom branch. The exact test has a loop of
// its own, since a function that mixed it in got no version for AVX-512.
import ./beam { Beam, Gates, is_behind_walls }
import ./city { City, Finder }
import ./crowd { Bank, Stand, bank_size }
import ./group { Group }
import ./outlook { Outlook }
import ./patches { Patch }
import ./rows { each_bit, lanes, offset }
import ./shadow { Boxes, Frames, Hits, Shadow, Solid }
import ./tally { Cut, Marks, group_size }

// This is the `day_account` of a box that stands today.
pub const standing_day: u32 = 0xffff_ffff

// A box that's near the sector.
data Candidate { box: u32, account: u32, day_account: u32 }

// A row of 16 candidates, and how they meet the patch that's being surveyed.
data Lineup {
  boxes: Boxes = Boxes {},
  gates: Gates = Gates(),
  frames: Frames = Frames(),
  near: u16 = 0,
}

// A candidate that may cut the lines of some of an outlook's windows.
data Meeting { candidate: u32, outlook: u32, tested: u64, covered: u64 }

// The windows of a meeting that have a line that's too close to call.
data Doubt { meeting: Size, windows: u64 }

// Keeps its lists from one sector to the next.
pub type Sector {
  stand: Stand,
  crowd: List<Bank> = [],
  finder: Finder = Finder(),

  // These are for the sector.
  outlooks: List<Outlook> = [],
  is_faced_by_all: Bool = false,
  candidates: List<Candidate> = [],  // in order of date, with each account's together
  standing: Size = 0,                // how many of them stand today
  lineups: List<Lineup> = [],        // Those past the last candidate aren't in use.
  future: List<u64> = [],            // accounts in the upper half, and boxes in the lower
  beams: List<Beam> = [],            // for each patch

  // These are for the patch. The meetings `next..end` have been tested, and are still to go up.
  meetings: List<Meeting> = [],
  hits: List<Hits> = [],  // for each meeting
  doubts: List<Doubt> = [],
  next: Size = 0,
  end: Size = 0,
  shadow: Shadow = Shadow(),
}

pub fn Sector.new(stand: Stand) -> Sector { Sector { stand } }

// Starts on a target that has these patches, for the group's windows that are in `crowd`.
pub fn Sector.start(
  edit self,
  stand: Stand,
  crowd: [u32],
  patches: [Patch],
  city: City,
  group: Group,
) {
  @stand = stand
  @crowd.clear()
  for at, number in crowd {
    if at % bank_size == 0 { @crowd.push(Bank {}) }
    @crowd[at / bank_size].add(number, group.windows[number], stand)
  }

  @finder.narrow_to(city, beam_to(patches, stand), stand)
}

// Moves on to some of the target's patches, which the building `own` doesn't hide. Returns false if
// no window faces them.
pub fn Sector.pick(edit self, patches: [Patch], city: City, group: Group, own: Size?) -> Bool {
  beam = beam_to(patches, @stand)
  @pick_windows(beam, group)
  if @outlooks.is_empty() { return false }

  @pick_boxes(beam, city, own)
  beams_to(patches, @stand, edit @beams)
  true
}

simd fn beam_to(patches: [Patch], stand: Stand) -> Beam { Beam(patches, stand) }

simd fn beams_to(patches: [Patch], stand: Stand, edit beams: List<Beam>) {
  beams.clear()
  for at in 0..patches.size { beams.push(Beam(patches[at..at + 1], stand)) }
}

fn Sector.pick_windows(edit self, beam: Beam, group: Group) {
  @outlooks.clear()
  @is_faced_by_all = true
  var count = 0
  for bank in @crowd {
    (some_of, all_of) = beam.facing(bank, @stand)
    if some_of != all_of { @is_faced_by_all = false }
    each_bit(some_of, w => {
      if count % bank_size == 0 { @outlooks.push(Outlook()) }
      @outlooks[count / bank_size].add(bank, w, group.owners[bank.window[w]])
      count += 1
    })
  }
}

fn Sector.pick_boxes(edit self, beam: Beam, city: City, own: Size?) {
  stand = @stand
  @finder.search(city, beam, stand)
  @candidates.clear()
  @future.clear()
  for number in @finder.near {
    box = city.boxes[number]
    if own == Int(box.building) or is_own_tower(box.solid, @outlooks, stand) { continue }

    if city.is_standing(box.account) {
      @candidates.push(Candidate { box: number, account: box.account, day_account: standing_day })
    } else {
      @future.push((u64(box.account) << 32) | number)
    }
  }

  @standing = @candidates.size
  @future.sort()
  for both in @future {
    (account, box) = (u32(both >> 32), u32.wrap(both))
    @candidates.push(Candidate {
      box,
      account,
      day_account: city.future_account(account).day_account,
    })
  }

  @lineups.grow_to(@candidates.size.ceil_div(lanes), Lineup {})
  for at, candidate in @candidates {
    @lineups[at / lanes].boxes.put(at % lanes, city.boxes[candidate.box].solid)
  }
}

// Says whether a box is close by, and behind the walls of all the windows.
inline fn is_own_tower(box: Solid, outlooks: [Outlook], stand: Stand) -> Bool {
  distance = offset(box.x, stand.origin.x).abs() + offset(box.y, stand.origin.y).abs()
  distance < 2.0 * (box.half_width + box.half_depth)
    and outlooks.all(outlook => is_behind_walls(box, outlook.bank, stand))
}

// Moves on to the sector's patch `at`, with all the lines that are in front of their walls clear.
pub simd fn Sector.face(edit self, at: Size, patch: Patch, group: Group) {
  if @outlooks.is_empty() { return }

  (beam, stand, count) = (@beams[at], @stand, @candidates.size)
  for edit outlook in @outlooks {
    outlook.face(beam, stand, patch, group.windows, @is_faced_by_all)
  }

  for row, edit lineup in @lineups[..count.ceil_div(lanes)] {
    used = u16((1 << min(count - row * lanes, lanes)) - 1)
    lineup.near = used & beam.boxes_near(lineup.boxes, stand, edit lineup.gates)
    lineup.frames.set(lineup.boxes, patch, stand)
  }
}

// Adds the points that each apartment has a clear line to.
pub inline fn Sector.add_seen(self, edit seen: Marks) {
  for outlook in @outlooks { outlook.add_seen(edit seen) }
}

// Tests the clear lines against the standing boxes, or else against those to come.
pub inline fn Sector.test_lines(edit self, patch: Patch, is_today: Bool, city: City, group: Group) {
  (first, end) = if is_today { (0, @standing) } else { (@standing, @candidates.size) }
  (@next, @end) = (0, if @outlooks.is_empty() or first == end { 0 } else { @meet(first, end) })
  if @end == 0 { return }

  @cast(@end, patch)
  count = @find_doubts()
  for doubt in @doubts[..count] {
    meeting = @meetings[doubt.meeting]
    (outlook, box) =
      (@outlooks[meeting.outlook], city.boxes[@candidates[meeting.candidate].box].solid)
    @hits[doubt.meeting].settle(
      box, patch, outlook.bank, group.eyes, doubt.windows, outlook.was_clear,
    )
  }
}

// Returns the `day_account` of the next box to go up.
pub inline fn Sector.next_day(self) -> u32? {
  if @next < @end { @candidates[@meetings[@next].candidate].day_account } else { none }
}

// Lists the meetings of the candidates `first..end`, and returns how many there are.
simd fn Sector.meet(edit self, first: Size, end: Size) -> Size {
  @meetings.grow_to((end - first) * @outlooks.size, Meeting {
    candidate: 0,
    outlook: 0,
    tested: 0,
    covered: 0,
  })

  var count = 0
  for row in first / lanes..end.ceil_div(lanes) {
    (lineup, start) = (@lineups[row], row * lanes)
    wanted: Int = ((1 << min(end - start, lanes)) - 1) & ~((1 << max(first - start, 0)) - 1)
    each_bit(u64(wanted) & lineup.near, box => {
      for number, outlook in @outlooks {
        touched = outlook.open & lineup.gates.touched(box, outlook.bank, outlook.rights)
        covered = touched & lineup.gates.covered(box, outlook.bank, outlook.rights)
        @meetings[count] = Meeting {
          candidate: u32(start + box),
          outlook: u32(number),
          tested: touched & ~covered,
          covered,
        }

        count += Int(touched != 0)
      }
    })
  }

  count
}

// Finds the hits of the first `count` meetings.
simd fn Sector.cast(edit self, count: Size, patch: Patch) {
  @hits.grow_to(count, Hits {})
  for at, meeting in @meetings[..count] {
    if meeting.tested == 0 { continue }

    (lineup, box) = (@lineups[meeting.candidate / lanes], Int(meeting.candidate % lanes))
    outlook = @outlooks[meeting.outlook]
    is_ahead = lineup.gates.is_ahead(box)
    @shadow.cast(
      lineup.boxes,
      lineup.frames,
      box,
      patch,
      outlook.bank,
      meeting.tested,
      is_ahead,
      edit @hits[at],
    )
  }
}

// Lists the doubts about lines that are still clear, and returns how many there are.
simd fn Sector.find_doubts(edit self) -> Size {
  @doubts.grow_to(@end, Doubt { meeting: 0, windows: 0 })
  var count = 0
  for at, meeting in @meetings[..@end] {
    windows = meeting.tested & @hits[at].in_doubt(@outlooks[meeting.outlook].was_clear)
    @doubts[count] = Doubt { meeting: at, windows }
    count += Int(windows != 0)
  }

  count
}

// Puts up a day's boxes, and adds the points whose lines they cut.
pub simd fn Sector.put_up(edit self, day: u32, edit cuts: Cuts) {
  var end = if day == standing_day { @end } else { @next }
  while end < @end and @candidates[@meetings[end].candidate].day_account == day { end += 1 }
  if end == @next { return }

  cuts.items.grow_to(cuts.count + end - @next, Cut { marks: [0; group_size], account: 0 })
  var count = cuts.count, account = -1, marks = [u16(0); group_size]
  for at in @next..end {
    meeting = @meetings[at]
    cut = @outlooks[meeting.outlook].cut(meeting.tested, @hits[at].sure, meeting.covered)

    // An account's meetings are together, and make one cut.
    candidate = @candidates[meeting.candidate]
    is_new = candidate.account != account
    kept = u16(0xffff * Int(not is_new))
    for a in 0..group_size { marks[a] = (marks[a] & kept) | cut[a] }
    account = candidate.account
    count += Int(is_new)
    cuts.items[count - 1] = Cut { marks, account: candidate.account }
  }

  (cuts.count, @next) = (count, end)
  for edit outlook in @outlooks { outlook.end_date() }
}

// The first `count` items are in use.
pub data Cuts { items: List<Cut> = [], count: Size = 0 }

// Joins the cuts that several crowds have added for one account.
pub fn Cuts.join(edit self) {
  @items[..@count].sort_by_int(cut => cut.account)
  var kept = 0
  for at in 0..@count {
    cut = @items[at]
    if kept > 0 and @items[kept - 1].account == cut.account {
      for a in 0..group_size { @items[kept - 1].marks[a] |= cut.marks[a] }
    } else {
      @items[kept] = cut
      kept += 1
    }
  }

  @count = kept
}
