// Surveys a batch of apartments, and words its section of the report.
import parallel
import time
import ./apartments { Batch, Names, count_neighbors }
import ./city { City }
import ./fast { Aim, Surveyor }
import ./findings { NameCount }
import ./group { Group }
import ./report { Report, Section }
import ./site { Block, Target }
import ./tally { group_size }

// What every batch of apartments is surveyed against.
pub type Surroundings {
  pub readonly city: City,
  aims: List<Aim>,
  pub readonly targets: List<Target>,
}

pub fn Surroundings.new(
  take targets: List<Target>,
  take blocks: List<Block>,
  today: time.Date,
) -> Surroundings {
  city = City(blocks, today)
  aims = parallel.map(targets, target => Aim(target, city.catalog))
  Surroundings { city, aims, targets }
}

pub fn Surroundings.section(
  self,
  batch: Batch,
  names: Names,
  writer: Report,
  name_count: NameCount,
) -> Section {
  all = batch.unpack()
  var section = writer.section(all.size), surveyor = Surveyor(@city), first = 0
  while first < all.size {
    apartments = all[first..first + count_neighbors(all[first..], group_size)]
    var group = Group()
    for windows in apartments { group.add(windows) }
    found = @aims.map(aim => surveyor.survey(@city, group, aim, name_count))
    for at in 0..apartments.size {
      apartment = batch.first + first + at
      writer.describe(edit section, apartment, names.get(apartment), found, at)
    }

    first += apartments.size
  }

  section
}
