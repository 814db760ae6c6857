// The fast survey. It takes a group of neighboring apartments together, so that they share the work
// of sorting a target's points and finding the boxes in the way.
import ./city { City }
import ./crowd { Stand }
import ./findings { Catalog, Findings, NameCount }
import ./group { Group }
import ./patches { Arrangement, Cloud, Patch, Spot }
import ./sector { Cuts, Sector, standing_day }
import ./site { Target }
import ./tally { Cut, Marks, Tally, group_size }

// A target. `own` is the building that has its name, and so doesn't hide it.
pub type Aim { cloud: Cloud, points: Int, own: Size? }

pub fn Aim.new(target: Target, catalog: Catalog) -> Aim {
  own = catalog.building_number(target.name)
  Aim { cloud: Cloud(target.points), points: target.points.size, own }
}

// Boxes and windows are picked out for this many patches at a time.
const sector_size = 8

// Keeps its scratch space from one survey to the next.
pub type Surveyor {
  tally: Tally,
  arrangement: Arrangement = Arrangement(),
  sectors: List<Sector> = [],  // The first are for the group's crowds.
  cuts: Cuts = Cuts {},
}

pub fn Surveyor.new(city: City) -> Surveyor { Surveyor { tally: Tally(city) } }

pub fn Surveyor.survey(
  edit self,
  city: City,
  group: Group,
  aim: Aim,
  names: NameCount,
) -> Findings {
  stands = group.crowds.map(crowd => Stand(crowd.map(at => group.eyes[at]), aim.cloud.lowest))
  while @sectors.size < stands.size { @sectors.push(Sector(stands[@sectors.size])) }
  edit sectors = @sectors[..stands.size]

  // An order that suits one crowd would be bad for the others.
  if stands is [stand] {
    @arrangement.arrange(aim.cloud, Spot { ..stand.origin, z: group.eyes[group.eyes.size / 2].z })
  }

  patches = if stands.size == 1 { @arrangement.patches[..] } else { aim.cloud.patches[..] }
  for i, edit sector in sectors {
    sector.start(stands[i], group.crowds[i], patches, city, group)
  }

  for few in patches.chunks(sector_size) {
    var is_faced = false
    for edit sector in sectors {
      is_faced = sector.pick(few, city, group, aim.own) or is_faced
    }

    if not is_faced { continue }

    for at, patch in few {
      for edit sector in sectors { sector.face(at, patch, group) }
      count_patch(edit sectors, patch, city, group, edit @cuts, edit @tally)
    }
  }

  @tally.finish(city, group.size, aim.points, names)
}

// Puts up the boxes in order of date, and counts what a patch loses on each.
simd fn count_patch(
  edit sectors: [Sector],
  patch: Patch,
  city: City,
  group: Group,
  edit cuts: Cuts,
  edit tally: Tally,
) {
  facing = seen_from(sectors)
  for edit sector in sectors { sector.test_lines(patch, true, city, group) }
  var seen = put_up(edit sectors, standing_day, edit cuts, edit tally)
  tally.add_patch(facing, seen)
  if seen == [0; group_size] { return }

  for edit sector in sectors { sector.test_lines(patch, false, city, group) }
  while next_day(sectors) is some(day) {
    before = seen
    seen = put_up(edit sectors, day, edit cuts, edit tally)
    tally.charge([Cut { marks: before, account: day }], seen)
  }
}

inline fn seen_from(sectors: [Sector]) -> Marks {
  var seen = [u16(0); group_size]
  for sector in sectors { sector.add_seen(edit seen) }
  seen
}

inline fn next_day(sectors: [Sector]) -> u32? {
  var first: u32? = none
  for sector in sectors {
    if sector.next_day() is some(day) { first = min(first else day, day) }
  }

  first
}

// Charges the points that are lost on a day to the buildings that cut their lines, and returns
// those that are still seen.
inline fn put_up(edit sectors: [Sector], day: u32, edit cuts: Cuts, edit tally: Tally) -> Marks {
  cuts.count = 0
  for edit sector in sectors { sector.put_up(day, edit cuts) }
  if sectors.size > 1 { cuts.join() }
  seen = seen_from(sectors)
  tally.charge(cuts.items[..cuts.count], seen)
  seen
}
