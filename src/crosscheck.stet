// Only tests use this module. It lets them compare the fast survey's Findings with the plain one's
// Views. It isn't a .tests file, because there its claim would get a twentieth of the runs.
import time
import ./city { City }
import ./fast { Aim, Surveyor }
import ./findings { Blame, Catalog, Culprit, Fall, Findings, NameCount, Sight }
import ./geometry { Window }
import ./group { Group }
import ./plain
import ./site { Block, Target }
import ./view { Loss, Obstruction, View }

// This is one view by the fast survey, from start to finish. A run makes each City and Aim once,
// and shares them.
pub fn fast_survey(windows: [Window], target: Target, blocks: [Block], today: time.Date) -> View {
  tested claim same as plain.survey

  city = City(blocks, today)
  var group = Group(), surveyor = Surveyor(city)
  group.add(windows)
  found = surveyor.survey(city, group, Aim(target, city.catalog), blocks.size + 1)
  view_of(found, found.sights[0], city.catalog)
}

// Adds a view, and keeps only the worst `names` buildings of each list.
pub fn add_view(edit found: Findings, seen: View, catalog: Catalog, names: NameCount) {
  blame = add_blame(edit found, seen.obstructions, catalog, names)
  first_fall = found.falls.size
  for loss in seen.losses {
    day = catalog.day(loss.date) else panic("a loss comes when a box rises")
    culprits = add_blame(edit found, loss.obstructions, catalog, names)
    found.falls.push(Fall { date: loss.date, day, visible: loss.visible, blame: culprits })
  }

  end_fall = found.falls.size
  found.sights.push(Sight {
    facing: seen.facing,
    visible: seen.visible,
    blame,
    first_fall,
    end_fall,
  })
}

fn add_blame(
  edit found: Findings,
  obstructions: [Obstruction],
  catalog: Catalog,
  names: NameCount,
) -> Blame {
  first = found.culprits.size
  for obstruction in obstructions.first_items(names) {
    building = catalog.building_number(obstruction.building) else panic("it's in the catalog")
    found.culprits.push(Culprit { building, hidden: obstruction.hidden })
  }

  Blame { first, end: found.culprits.size, count: obstructions.size }
}

// Spells a sight out, with the buildings that were kept.
pub fn view_of(found: Findings, sight: Sight, catalog: Catalog) -> View {
  losses = found.course(sight).falls.map(fall => Loss {
    date: fall.date,
    visible: fall.visible,
    obstructions: obstructions_of(found, fall.blame, catalog),
  })

  obstructions = obstructions_of(found, sight.blame, catalog)

  // allow(slow-guard): only tests spell views out.
  View { points: found.points, facing: sight.facing, visible: sight.visible, obstructions, losses }
}

fn obstructions_of(found: Findings, blame: Blame, catalog: Catalog) -> List<Obstruction> {
  found.named(blame).map(culprit => Obstruction {
    building: catalog.buildings[culprit.building],
    hidden: culprit.hidden,
  })
}
