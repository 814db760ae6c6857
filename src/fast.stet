// The fast survey. It takes a group of neighboring apartments together, and a target a patch at a
// time. For each patch it puts up the boxes in order of date, and keeps a mask of each window's
// lines that are still clear.
import hint
import masks
import time
import ./beam { Beam, Boxes, Gates, is_behind_walls }
import ./city { City }
import ./crowd { Bank, Stand, bank_size }
import ./findings { Catalog, Findings, NameCount }
import ./geometry { Cuboid, Window }
import ./patches { Arrangement, Cloud, Patch, Spot }
import ./plain
import ./rows { each_bit, lanes, offset }
import ./shadow { Shadow }
import ./site { Block, Target }
import ./tally { Marks, Tally, group_size }
import ./view { View }

// A target. `own` is the building that has its name, and so doesn't hide it.
pub type Aim { cloud: Cloud, points: Int, own: Size? }

pub fn Aim.new(target: Target, catalog: Catalog) -> Aim {
  own = catalog.building_number(target.name)
  Aim { cloud: Cloud(target.points), points: target.points.size, own }
}

type Lane = u8 where it < group_size

// Up to 32 apartments. They may be anywhere, but the survey is quickest if they're in one tower.
pub type Group {
  pub readonly size: Int where 0 <= it <= group_size = 0,
  windows: List<Window> = [],
  eyes: List<Spot> = [],
  owners: List<Lane> = [],
}

pub fn Group.new() -> Group { Group {} }

pub fn Group.add(edit self, windows: [Window]) {
  require @size < group_size

  for window in windows {
    @windows.push(window)
    @eyes.push(Spot(window.eye()))
    @owners.push(u8(@size))
  }

  @size += 1
}

// Boxes and windows are picked out for this many patches at a time, which make a sector.
const sector_size = 8

// This stands for today where a day's account is expected.
const standing_day: u32 = 0xffff_ffff

// A box that's near the sector.
data Candidate { part: u32, account: u32, day_account: u32 }

// A bank of the windows that face the sector, and masks of their lines to the patch.
data Outlook {
  bank: Bank = Bank {},
  owners: [Lane; bank_size] = [0; bank_size],
  rights: [F32; bank_size] = [0.0; bank_size],
  was_clear: [u16; bank_size] = [0; bank_size],  // before the date that's going up
  clear: [u16; bank_size] = [0; bank_size],
  open: u64 = 0,  // the windows that had a clear line
}

// The points whose lines one account's boxes have cut.
data Cut { account: u32, marks: Marks }

// Keeps its scratch space from one survey to the next.
pub type Surveyor {
  tally: Tally,
  arrangement: Arrangement = Arrangement(),
  crowd: List<Bank> = [],
  sector: Sector = Sector {},
}

pub fn Surveyor.new(city: City) -> Surveyor { Surveyor { tally: Tally(city) } }

pub fn Surveyor.survey(
  edit self,
  city: City,
  group: Group,
  aim: Aim,
  names: NameCount,
) -> Findings {
  if not group.windows.is_empty() {
    stand = Stand(group.eyes, aim.cloud.lowest)
    @crowd.clear()
    for number, window in group.windows {
      if number % bank_size == 0 { @crowd.push(Bank {}) }
      @crowd[number / bank_size].add(number, window, stand)
    }

    @arrangement.arrange(aim.cloud, Spot { ..stand.origin, z: group.eyes[group.eyes.size / 2].z })
    for patches in @arrangement.patches.chunks(sector_size) {
      beam = Beam(patches, stand)
      @sector.pick_windows(beam, stand, @crowd, group)
      if @sector.outlooks.is_empty() { continue }

      @sector.pick_boxes(beam, stand, city, aim)
      for at in 0..patches.size {
        @sector.survey(
          Beam(patches[at..at + 1], stand),
          stand,
          patches[at],
          city,
          group,
          edit @tally,
        )
      }
    }
  }

  @tally.finish(city, group.size, aim.points, names)
}

type Sector {
  outlooks: List<Outlook> = [],
  is_faced_by_all: Bool = false,
  candidates: List<Candidate> = [],  // in order of date, with each account's together
  boxes: List<Boxes> = [],           // The first rows have the candidates' boxes.
  cuts: List<Cut> = [],              // on the date that's going up
  near: List<u32> = [],
  spare: List<u32> = [],
}

fn Sector.pick_windows(edit self, beam: Beam, stand: Stand, crowd: [Bank], group: Group) {
  @outlooks.clear()
  @is_faced_by_all = true
  var count = 0
  for bank in crowd {
    (some_of, all_of) = beam.facing(bank, stand)
    if some_of != all_of { @is_faced_by_all = false }
    each_bit(some_of, w => {
      if count % bank_size == 0 { @outlooks.push(Outlook {}) }
      edit outlook = @outlooks[count / bank_size]
      outlook.owners[count % bank_size] = group.owners[bank.window[w]]
      outlook.bank.add_from(bank, w)
      count += 1
    })
  }
}

fn Sector.pick_boxes(edit self, beam: Beam, stand: Stand, city: City, aim: Aim) {
  city.find_near(beam, stand, edit @near, edit @spare)
  @candidates.clear()
  for number in @near {
    part = city.parts[number]
    if aim.own == Int(part.building) { continue }

    // Only a box that's this close can be the windows' own tower.
    distance = offset(part.box.x, stand.origin.x).abs() + offset(part.box.y, stand.origin.y).abs()
    if distance < 2.0 * (part.box.half_width + part.box.half_depth)
        and @outlooks.all(outlook => is_behind_walls(part.box, outlook.bank, stand)) {
      continue
    }

    @candidates.push(Candidate { part: number, account: part.account, day_account: standing_day })
  }

  @put_future_last(city)
  @boxes.grow_to(@candidates.size.ceil_div(lanes), Boxes {})
  for at, candidate in @candidates {
    @boxes[at / lanes].put(at % lanes, city.parts[candidate.part].box, stand)
  }
}

fn Sector.put_future_last(edit self, city: City) {
  var standing = 0
  @spare.clear()
  for at in 0..@candidates.size {
    candidate = @candidates[at]
    if city.is_standing(candidate.account) {
      @candidates[standing] = candidate
      standing += 1
    } else {
      @spare.push(candidate.part)
    }
  }

  @candidates.truncate(standing)
  for part in @spare {
    account = city.parts[part].account
    @candidates.push(Candidate {
      part,
      account,
      day_account: city.future_account(account).day_account,
    })
  }

  @candidates[standing..].sort_by(candidate => candidate.account)
}

simd fn Sector.survey(
  edit self,
  beam: Beam,
  stand: Stand,
  patch: Patch,
  city: City,
  group: Group,
  edit tally: Tally,
) {
  for edit outlook in @outlooks { outlook.face(beam, stand, patch, group, @is_faced_by_all) }
  var seen = seen_in(@outlooks), day = standing_day, gates = Gates(), shadow = Shadow()
  for row in 0..@candidates.size.ceil_div(lanes) {
    used = u16((1 << min(@candidates.size - row * lanes, lanes)) - 1)
    var near = u64(beam.boxes_near(@boxes[row], used, stand, edit gates))
    while near != 0 {
      box = masks.first_set_bit(near) & (lanes - 1)
      near = masks.clear_first_set_bit(near)
      candidate = @candidates[row * lanes + box]
      if candidate.day_account != day {
        if day == standing_day or not @cuts.is_empty() {
          @end_date(day, edit seen, city, edit tally)
          if seen == [0; group_size] { return }
        }

        day = candidate.day_account
      }

      for edit outlook in @outlooks {
        touched = outlook.open & gates.touched(box, outlook.bank, outlook.rights)
        if touched == 0 { continue }

        if @cuts.is_empty() or @cuts[@cuts.size - 1].account != candidate.account {
          @cuts.push(Cut { account: candidate.account, marks: [0; group_size] })
        }

        edit marks = @cuts[@cuts.size - 1].marks
        covered = touched & gates.covered(box, outlook.bank, outlook.rights)
        each_bit(covered, w => {
          outlook.clear[w] = 0
          marks[outlook.owners[w]] |= outlook.was_clear[w]
        })

        among = touched & ~covered
        if among == 0 { continue }

        solid = city.parts[candidate.part].box
        is_unsure = shadow.cast(
          solid,
          patch,
          outlook.bank,
          stand,
          among,
          gates.is_ahead(box),
          (w, hits) => {
            outlook.clear[w] &= ~hits
            marks[outlook.owners[w]] |= hits & outlook.was_clear[w]
          },
        )

        if is_unsure {
          outlook.settle(shadow, city.shapes[candidate.part], patch, among, group, edit marks)
        }
      }
    }
  }

  if day == standing_day or not @cuts.is_empty() { @end_date(day, edit seen, city, edit tally) }
}

// Starts a patch, with all the lines that are in front of their walls clear.
inline fn Outlook.face(
  edit self,
  beam: Beam,
  stand: Stand,
  patch: Patch,
  group: Group,
  is_faced_by_all: Bool,
) {
  beam.place_eyes(@bank, edit @rights)
  used = @bank.used()
  (some_of, all_of) = if is_faced_by_all { (used, used) } else { beam.facing(@bank, stand) }
  @clear = [patch.used; bank_size]
  each_bit(used & ~some_of, w => { @clear[w] = 0 })
  each_bit(some_of & ~all_of, w => { @clear[w] = patch.faced_by(group.windows[@bank.window[w]]) })
  @was_clear = @clear
  @open = some_of
}

fn Outlook.settle(
  edit self,
  shadow: Shadow,
  shape: Cuboid,
  patch: Patch,
  among: u64,
  group: Group,
  edit marks: Marks,
) {
  hint.no_inline()
  each_bit(among, w => {
    if shadow.is_unsure(w, @was_clear[w]) {
      hits = shadow.settle(shape, patch, w, group.windows[@bank.window[w]], @was_clear[w])
      @clear[w] &= ~hits
      marks[@owners[w]] |= hits
    }
  })
}

inline fn seen_in(outlooks: [Outlook]) -> Marks {
  var seen = [u16(0); group_size]
  for outlook in outlooks {
    each_bit(outlook.open, w => { seen[outlook.owners[w]] |= outlook.clear[w] })
  }

  seen
}

// Charges the points that were lost on a date to the buildings that cut their lines. `seen` goes
// from what was visible before the date to what's visible after it.
simd fn Sector.end_date(edit self, day: u32, edit seen: Marks, city: City, edit tally: Tally) {
  for edit outlook in @outlooks {
    outlook.was_clear = outlook.clear
    outlook.open &= masks.bitmask_x64(w => outlook.clear[w] != 0)
  }

  after = seen_in(@outlooks)
  if day == standing_day {
    tally.add_patch(seen, after)
  } else {
    tally.charge(city, day, seen, after)
  }

  for cut in @cuts { tally.charge(city, cut.account, cut.marks, after) }
  @cuts.clear()
  seen = after
}

// This is one view from start to finish. A run makes each City and Aim once, and shares them.
pub fn survey(windows: [Window], target: Target, blocks: [Block], today: time.Date) -> View {
  tested claim same as plain.survey

  city = City(blocks, Catalog(blocks, today))
  var group = Group(), surveyor = Surveyor(city)
  group.add(windows)
  found = surveyor.survey(city, group, Aim(target, city.catalog), blocks.size + 1)
  found.view(found.sights[0], city.catalog)
}
