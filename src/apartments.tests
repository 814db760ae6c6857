import ./scenes { Maker }

test "apartments are gathered as a Map would gather them" (seed: u32) {
  var maker = Maker(seed), gatherer = Gatherer(), expected = Map<Text, List<Window>>()
  (names, spot) = (maker.pick([1, 5, 900]), maker.window())
  is_one_tower = maker.below(2) == 0
  for _ in 0..maker.pick([0, 9, 9, 9, 350]) {
    name = "Apartment {maker.below(names)}"
    window = if is_one_tower { Window { ..spot, z: maker.below(9) } } else { maker.window() }
    gatherer.add(name, [Pane(window)])
    expected.get_or_insert(name, []).push(window)
  }

  apartments = gatherer.finish()
  var found = List<(Text, List<Window>)>()
  for batch in apartments.batches {
    expect batch.first == found.size and 0 < batch.size() <= 2 * batch_size
    for at in 0..batch.size() {
      found.push((apartments.names.get(batch.first + at).utf8_lossy(), batch.windows(at)))
    }
  }

  expect found == expected.map((name, windows) => (name, windows))
}

test "a run of neighbors ends at the next tower, or at its limit" {
  var gatherer = Gatherer()
  for i, x in [0, 100, -7000, 7001, 7001] {
    gatherer.add("{i}", [Pane(Window { x, y: 0, z: 0, facing: Direction(0.0) })])
  }

  batch = gatherer.finish().batches[0]
  expect (batch.end_of_neighbors(0, 9), batch.end_of_neighbors(0, 2)) == (3, 2)
  expect batch.end_of_neighbors(3, 9) == 5
}
