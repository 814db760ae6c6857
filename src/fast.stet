// The fast survey. It takes a group of neighboring apartments together, so that they share the work
// of sorting a target's points and finding the boxes in the way.
import time
import ./city { City }
import ./crowd { Bank, Stand, bank_size }
import ./findings { Catalog, Findings, NameCount }
import ./geometry { Window }
import ./group { Group }
import ./patches { Arrangement, Cloud, Spot }
import ./plain
import ./sector { Sector }
import ./site { Block, Target }
import ./tally { Tally }
import ./view { View }

// A target. `own` is the building that has its name, and so doesn't hide it.
pub type Aim { cloud: Cloud, points: Int, own: Size? }

pub fn Aim.new(target: Target, catalog: Catalog) -> Aim {
  own = catalog.building_number(target.name)
  Aim { cloud: Cloud(target.points), points: target.points.size, own }
}

// Boxes and windows are picked out for this many patches at a time.
const sector_size = 8

// Keeps its scratch space from one survey to the next.
pub type Surveyor {
  tally: Tally,
  arrangement: Arrangement = Arrangement(),
  crowd: List<Bank> = [],
  sector: Sector = Sector(),
}

pub fn Surveyor.new(city: City) -> Surveyor { Surveyor { tally: Tally(city) } }

pub fn Surveyor.survey(
  edit self,
  city: City,
  group: Group,
  aim: Aim,
  names: NameCount,
) -> Findings {
  if not group.windows.is_empty() {
    stand = Stand(group.eyes, aim.cloud.lowest)
    @crowd.clear()
    for number, window in group.windows {
      if number % bank_size == 0 { @crowd.push(Bank {}) }
      @crowd[number / bank_size].add(number, window, stand)
    }

    @arrangement.arrange(aim.cloud, Spot { ..stand.origin, z: group.eyes[group.eyes.size / 2].z })
    @sector.start(@arrangement.patches, stand, city)
    for patches in @arrangement.patches.chunks(sector_size) {
      @sector.survey(patches, stand, @crowd, city, group, aim.own, edit @tally)
    }
  }

  @tally.finish(city, group.size, aim.points, names)
}

// This is one view from start to finish. A run makes each City and Aim once, and shares them.
pub fn survey(windows: [Window], target: Target, blocks: [Block], today: time.Date) -> View {
  tested claim same as plain.survey

  city = City(blocks, Catalog(blocks, today))
  var group = Group(), surveyor = Surveyor(city)
  group.add(windows)
  found = surveyor.survey(city, group, Aim(target, city.catalog), blocks.size + 1)
  found.view(found.sights[0], city.catalog)
}
