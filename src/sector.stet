// Surveys a few neighboring patches, which make a sector. It picks out the windows that face them
// and the boxes near their lines. Then for each patch it puts up those boxes in order of date.
//
// The work on a patch is split into short loops that seldom branch. They're kept out of line, or
// the compiler would run out of registers.
import hint
import ./beam { Beam, Gates, is_behind_walls }
import ./city { City, Finder }
import ./crowd { Bank, Stand, bank_size }
import ./group { Group }
import ./outlook { Outlook, seen_from }
import ./patches { Patch }
import ./rows { each_bit, lanes, offset }
import ./shadow { Boxes, Frames, Hits, Shadow, Solid }
import ./tally { Cut, Marks, Tally, group_size }

const no_account: u32 = 0xffff_ffff

// A box that's near the sector. Its `day_account` is `no_account` if it stands today.
data Candidate { part: u32, account: u32, day_account: u32 }

// A row of 16 candidates, and how they meet the patch that's being surveyed.
data Lineup {
  boxes: Boxes = Boxes {},
  gates: Gates = Gates(),
  frames: Frames = Frames(),
  near: u16 = 0,
}

// A candidate that may cut the lines of some of an outlook's windows.
data Meeting { candidate: u32, outlook: u32, tested: u64, covered: u64 }

// Keeps its lists from one sector to the next.
pub type Sector {
  outlooks: List<Outlook> = [],
  is_faced_by_all: Bool = false,
  candidates: List<Candidate> = [],  // in order of date, with each account's together
  lineups: List<Lineup> = [],        // Those past the last candidate aren't in use.
  standing: Size = 0,                // how many of the candidates stand today
  meetings: List<Meeting> = [],
  hits: List<Hits> = [],  // for each meeting
  cuts: List<Cut> = [],
  shadow: Shadow = Shadow(),
  finder: Finder = Finder(),
  future: List<u64> = [],  // accounts in the upper half, and parts in the lower
  beams: List<Beam> = [],
}

pub fn Sector.new() -> Sector { Sector {} }

// Starts on a target, which has these patches.
pub fn Sector.start(edit self, patches: [Patch], stand: Stand, city: City) {
  @finder.narrow_to(city, beam_to(patches, stand), stand)
}

// Counts the points of some of the target's patches. The building `own` doesn't hide them.
pub fn Sector.survey(
  edit self,
  patches: [Patch],
  stand: Stand,
  crowd: [Bank],
  city: City,
  group: Group,
  own: Size?,
  edit tally: Tally,
) {
  beam = beam_to(patches, stand)
  @pick_windows(beam, stand, crowd, group)
  if @outlooks.is_empty() { return }

  @pick_boxes(beam, stand, city, own)
  beams_to(patches, stand, edit @beams)
  for at, patch in patches {
    narrow = @beams[at]
    @line_up(narrow, stand, patch)
    @put_up(narrow, stand, patch, city, group, edit tally)
  }
}

simd fn beam_to(patches: [Patch], stand: Stand) -> Beam { Beam(patches, stand) }

simd fn beams_to(patches: [Patch], stand: Stand, edit beams: List<Beam>) {
  beams.clear()
  for at in 0..patches.size { beams.push(Beam(patches[at..at + 1], stand)) }
}

fn Sector.pick_windows(edit self, beam: Beam, stand: Stand, crowd: [Bank], group: Group) {
  @outlooks.clear()
  @is_faced_by_all = true
  var count = 0
  for bank in crowd {
    (some_of, all_of) = beam.facing(bank, stand)
    if some_of != all_of { @is_faced_by_all = false }
    each_bit(some_of, w => {
      if count % bank_size == 0 { @outlooks.push(Outlook()) }
      @outlooks[count / bank_size].add(bank, w, group.owners[bank.window[w]])
      count += 1
    })
  }
}

fn Sector.pick_boxes(edit self, beam: Beam, stand: Stand, city: City, own: Size?) {
  @finder.search(city, beam, stand)
  @candidates.clear()
  @future.clear()
  for number in @finder.near {
    part = city.parts[number]
    if own == Int(part.building) or is_own_tower(part.box, @outlooks, stand) { continue }

    if city.is_standing(part.account) {
      @candidates.push(Candidate { part: number, account: part.account, day_account: no_account })
    } else {
      @future.push((u64(part.account) << 32) | number)
    }
  }

  @standing = @candidates.size
  @future.sort()
  for both in @future {
    (account, part) = (u32(both >> 32), u32.wrap(both))
    @candidates.push(Candidate {
      part,
      account,
      day_account: city.future_account(account).day_account,
    })
  }

  @lineups.grow_to(@candidates.size.ceil_div(lanes), Lineup {})
  for at, candidate in @candidates {
    @lineups[at / lanes].boxes.put(at % lanes, city.parts[candidate.part].box)
  }
}

// Says whether a box is close by, and behind the walls of all the windows.
inline fn is_own_tower(box: Solid, outlooks: [Outlook], stand: Stand) -> Bool {
  distance = offset(box.x, stand.origin.x).abs() + offset(box.y, stand.origin.y).abs()
  distance < 2.0 * (box.half_width + box.half_depth)
    and outlooks.all(outlook => is_behind_walls(box, outlook.bank, stand))
}

// Finds how each candidate meets a patch. There's no branch to guess here, so the processor can
// overlap the rows.
simd fn Sector.line_up(edit self, beam: Beam, stand: Stand, patch: Patch) {
  hint.no_inline()
  count = @candidates.size
  for row, edit lineup in @lineups[..count.ceil_div(lanes)] {
    used = u16((1 << min(count - row * lanes, lanes)) - 1)
    lineup.near = used & beam.boxes_near(lineup.boxes, stand, edit lineup.gates)
    lineup.frames.set(lineup.boxes, patch, stand)
  }
}

// Puts up the candidates in order of date, and counts what the patch loses to each.
simd fn Sector.put_up(
  edit self,
  beam: Beam,
  stand: Stand,
  patch: Patch,
  city: City,
  group: Group,
  edit tally: Tally,
) {
  hint.no_inline()
  for edit outlook in @outlooks {
    outlook.face(beam, stand, patch, group.windows, @is_faced_by_all)
  }

  facing = seen_from(@outlooks)
  standing = @meet(0, @standing)
  @cast(standing, patch)
  var seen = @end_date(0, standing, patch, city, group, edit tally)
  tally.add_patch(facing, seen)
  if @standing == @candidates.size or seen == [0; group_size] { return }

  future = @meet(@standing, @candidates.size)
  @cast(future, patch)
  var first = 0
  while first < future {
    day = @candidates[@meetings[first].candidate].day_account
    var end = first + 1
    while end < future and @candidates[@meetings[end].candidate].day_account == day { end += 1 }
    before = seen
    seen = @end_date(first, end, patch, city, group, edit tally)
    tally.charge([Cut { marks: before, account: day }], seen)
    first = end
  }
}

// Lists the meetings of the candidates `first..end`, and returns how many there are.
simd fn Sector.meet(edit self, first: Size, end: Size) -> Size {
  hint.no_inline()
  @meetings.grow_to((end - first) * @outlooks.size, Meeting {
    candidate: 0,
    outlook: 0,
    tested: 0,
    covered: 0,
  })

  var count = 0
  for row in first / lanes..end.ceil_div(lanes) {
    (lineup, start) = (@lineups[row], row * lanes)
    wanted: Int = ((1 << min(end - start, lanes)) - 1) & ~((1 << max(first - start, 0)) - 1)
    each_bit(u64(wanted) & lineup.near, lane => {
      box = lane & (lanes - 1)
      for number, outlook in @outlooks {
        touched = outlook.open & lineup.gates.touched(box, outlook.bank, outlook.rights)
        covered = touched & lineup.gates.covered(box, outlook.bank, outlook.rights)
        @meetings[count] = Meeting {
          candidate: u32(start + box),
          outlook: u32(number),
          tested: touched & ~covered,
          covered,
        }

        count += Int(touched != 0)
      }
    })
  }

  count
}

// Finds the hits of the first `count` meetings.
simd fn Sector.cast(edit self, count: Size, patch: Patch) {
  hint.no_inline()
  @hits.grow_to(count, Hits {})
  for at, meeting in @meetings[..count] {
    if meeting.tested == 0 { continue }

    (lineup, box) = (@lineups[meeting.candidate / lanes], Int(meeting.candidate % lanes))
    outlook = @outlooks[meeting.outlook]
    is_ahead = lineup.gates.is_ahead(box)
    @shadow.cast(
      lineup.boxes,
      lineup.frames,
      box,
      patch,
      outlook.bank,
      meeting.tested,
      is_ahead,
      edit @hits[at],
    )
  }
}

// Cuts the lines of the meetings `first..end`, which are all of one date's. Charges the points that
// are lost to the buildings that cut their lines, and returns those that are still seen.
simd fn Sector.end_date(
  edit self,
  first: Size,
  end: Size,
  patch: Patch,
  city: City,
  group: Group,
  edit tally: Tally,
) -> Marks {
  hint.no_inline()
  @cuts.grow_to(end - first, Cut { marks: [0; group_size], account: 0 })
  var count = 0, account = no_account, marks = [u16(0); group_size]
  for at in first..end {
    meeting = @meetings[at]
    edit outlook = @outlooks[meeting.outlook]
    in_doubt = meeting.tested & @hits[at].in_doubt(outlook.was_clear)
    if in_doubt != 0 {
      hint.cold_path()
      shape = city.parts[@candidates[meeting.candidate].part].box.shape()
      @hits[at].settle(shape, patch, outlook.bank, group.eyes, in_doubt, outlook.was_clear)
    }

    cut = outlook.cut(meeting.tested, @hits[at].sure, meeting.covered)

    // An account's meetings are together, and make one cut.
    is_new = @candidates[meeting.candidate].account != account
    kept = u16(0xffff * Int(not is_new))
    for a in 0..group_size { marks[a] = (marks[a] & kept) | cut[a] }
    account = @candidates[meeting.candidate].account
    count += Int(is_new)
    @cuts[count - 1] = Cut { marks, account }
  }

  for edit outlook in @outlooks { outlook.end_date() }
  seen = seen_from(@outlooks)
  tally.charge(@cuts[..count], seen)
  seen
}
