// The plain version, which says what every answer has to be. It tests one line against one box at
// a time.
import time
import ./geometry { Point, Window }
import ./site { Block, Target }
import ./view { Loss, Obstruction, View, ranked }

fn is_clear(window: Window, point: Point, blocks: [Block]) -> Bool {
  window.faces(point) and not blocks.any(block => block.shape.blocks(window.eye(), point))
}

fn is_visible(windows: [Window], point: Point, blocks: [Block]) -> Bool {
  windows.any(window => is_clear(window, point, blocks))
}

fn count_visible(windows: [Window], target: Target, blocks: [Block]) -> Int {
  target.points.count(point => is_visible(windows, point, blocks))
}

fn obstacles(blocks: [Block], target: Target, date: time.Date) -> List<Block> {
  blocks.filter(block => block.stands_on(date) and block.can_hide(target))
}

pub fn visible_on(windows: [Window], target: Target, blocks: [Block], date: time.Date) -> Int {
  count_visible(windows, target, obstacles(blocks, target, date))
}

// Names the buildings that are to blame when the city grows from `before` to `after`: those that
// cut a line that was clear, to a point that no window sees any more.
fn obstructions(
  windows: [Window],
  target: Target,
  before: [Block],
  after: [Block],
) -> List<Obstruction> {
  var hidden = Map<Text, Int>()
  for point in target.points {
    if is_visible(windows, point, after) { continue }

    var culprits = Set<Text>()
    for window in windows {
      if not is_clear(window, point, before) { continue }
      for block in after {
        if block.shape.blocks(window.eye(), point) { culprits.add(block.building) }
      }
    }

    for building in culprits { hidden.increment(building) }
  }

  ranked(hidden.map((building, count) => Obstruction { building, hidden: count }))
}

fn losses(windows: [Window], target: Target, blocks: [Block], today: time.Date) -> List<Loss> {
  claim every loss in result {
    loss.visible == visible_on(windows, target, blocks, loss.date)
  }

  var found = List<Loss>(), before = obstacles(blocks, target, today)
  for date in Set.of(blocks.filter_map(block => block.completion)).keys().sorted() {
    if date <= today { continue }

    after = obstacles(blocks, target, date)
    visible = count_visible(windows, target, after)
    if visible != count_visible(windows, target, before) {
      found.push(Loss { date, visible, obstructions: obstructions(windows, target, before, after) })
    }

    before = after
  }

  found
}

pub fn survey(windows: [Window], target: Target, blocks: [Block], today: time.Date) -> View {
  claim result.visible == visible_on(windows, target, blocks, today)
  claim every loss in result.losses {
    loss.visible == visible_on(windows, target, blocks, loss.date)
  }

  standing = obstacles(blocks, target, today)

  // allow(slow-guard): this costs nothing beside the counting.
  View {
    points: target.points.size,
    facing: count_visible(windows, target, []),
    visible: count_visible(windows, target, standing),
    obstructions: obstructions(windows, target, [], standing),
    losses: losses(windows, target, blocks, today),
  }
}

proof fn more_blocks_hide_more(windows: [Window], target: Target, fewer: [Block], more: [Block]) {
  require every block in fewer { more.has(block) }

  claim count_visible(windows, target, more) <= count_visible(windows, target, fewer)

  prove every point in target.points {
    if is_visible(windows, point, more) { is_visible(windows, point, fewer) }
  }
}

pub proof fn adding_buildings_never_improves_a_view(
  windows: [Window],
  target: Target,
  fewer: [Block],
  more: [Block],
  date: time.Date,
) {
  require every block in fewer { more.has(block) }

  claim visible_on(windows, target, more, date) <= visible_on(windows, target, fewer, date)

  more_blocks_hide_more(
    windows,
    target,
    obstacles(fewer, target, date),
    obstacles(more, target, date),
  )
}

pub proof fn nothing_is_seen_behind_the_walls(
  windows: [Window],
  target: Target,
  blocks: [Block],
  date: time.Date,
) {
  claim visible_on(windows, target, blocks, date)
    <= target.points.count(point => any window in windows { not window.has_behind_wall(point) })
}
