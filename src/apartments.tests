import ./samples { north_window }
import ./scenes { Maker }

test "apartments are gathered as a Map would gather them" (seed: u32) {
  var maker = Maker(seed), gatherer = Gatherer(), expected = Map<Text, List<Window>>()
  (names, spot) = (maker.pick([1, 5, 900]), maker.window())
  is_one_tower = maker.below(2) == 0
  for _ in 0..maker.pick([0, 9, 9, 9, 350]) {
    name = "Apartment {maker.below(names)}"
    window = if is_one_tower { Window { ..spot, z: maker.below(9) } } else { maker.window() }
    gatherer.add(name, [Pane(window)])
    expected.get_or_insert(name, []).push(window)
  }

  apartments = gatherer.finish()
  var found = List<(Text, List<Window>)>()
  for batch in apartments.batches {
    expect batch.first == found.size and 0 < batch.unpack().size <= 2 * batch_size
    for windows in batch.unpack() {
      found.push((apartments.names.get(found.size).utf8_lossy(), windows))
    }
  }

  expect found == expected.map((name, windows) => (name, windows))
}

test "a run of neighbors ends at the next tower, or at its limit" {
  apartments = [0, 100, -7000, 7001, 7001].map(x => List.filled(1, north_window(x)))
  expect (count_neighbors(apartments, 9), count_neighbors(apartments, 2)) == (3, 2)
  expect count_neighbors(apartments[3..], 9) == 2
}
