import ./crosscheck { view_of }
import ./samples { hides, new_year, screen }
import ./view { Loss, View }

fn lane(a: Int, mask: u16) -> Marks {
  var marks = [u16(0); group_size]
  marks[a] = mask
  marks
}

test "a tally names the worst buildings, with ties in order of name, and can be used again" {
  blocks = [screen("A", 0, 1), screen("B", 0, 1), screen("C", 0, 1), screen("C", 0, 1, 2030)]
  city = City(blocks, new_year(2027))
  var tally = Tally(city)
  for names in [2, 1, 100] {
    seen = lane(1, 0xff00)
    tally.add_patch(lane(1, 0xff7f), seen)
    for (account, cut) in [(u32(2), u16(0x0f03)), (1, 0x007f), (0, 0x0030)] {
      tally.charge([Cut { account, marks: lane(1, cut) }], seen)
    }

    for account in [u32(4), 3] {
      tally.charge([Cut { account, marks: seen }], lane(1, 0xf800))
    }

    found = tally.finish(city, 2, 16, names)
    expect found.sights.map(sight => sight.blame.count) == [0, 3]
    expect view_of(found, found.sights[1], city.catalog) == View {
      points: 16,
      facing: 15,
      visible: 8,
      obstructions: [hides("B", 7), hides("A", 2), hides("C", 2)].first_items(names),
      losses: [Loss { date: new_year(2030), visible: 5, obstructions: [hides("C", 3)] }],
    }
  }
}
