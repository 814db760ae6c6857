// The survey that `--plain` runs, which tests one line against one box at a time. It's proved to
// give the answers that rules.stet defines, and the fast survey is tested against it.
import time
import ./geometry { Point, Window }
import ./rules { Period, Setting, foretold, is_obstacle }
import ./site { Block, Target }
import ./view { Loss, Obstruction, View, ranked }

fn is_clear(window: Window, point: Point, blocks: [Block]) -> Bool {
  window.faces(point) and not blocks.any(block => block.shape.blocks(window.eye(), point))
}

fn is_visible(windows: [Window], point: Point, blocks: [Block]) -> Bool {
  windows.any(window => is_clear(window, point, blocks))
}

fn count_visible(windows: [Window], target: Target, blocks: [Block]) -> Int {
  target.points.count(point => is_visible(windows, point, blocks))
}

spec fn are_obstacles(found: [Block], blocks: [Block], target: Target, date: time.Date) -> Bool {
  (every block in found { blocks.has(block) and is_obstacle(block, target, date) })
    and every block in blocks {
      if is_obstacle(block, target, date) { found.has(block) }
    }
}

proof fn counts_agree(setting: Setting, standing: [Block], date: time.Date) {
  require setting.windows.size <= 1 << 48
  require are_obstacles(standing, setting.blocks, setting.target, date)

  claim count_visible(setting.windows, setting.target, standing) == setting.visible(date)

  prove every point in setting.target.points {
    is_visible(setting.windows, point, standing) == setting.sees(point, date)
  } by {
    prove every window in setting.windows {
      is_clear(window, point, standing) == setting.is_clear(window, point, date)
    }
  }
}

fn obstacles(blocks: [Block], target: Target, date: time.Date) -> List<Block> {
  claim are_obstacles(result, blocks, target, date)

  blocks.filter(block => block.stands_on(date) and block.can_hide(target))
}

spec fn stood_before(found: [Block], setting: Setting, period: Period) -> Bool {
  (every block in found {
    setting.blocks.has(block)
      and period.starts_after(block)
      and block.building != setting.target.name
  })
    and every block in setting.blocks {
      if period.starts_after(block) and block.building != setting.target.name { found.has(block) }
    }
}

spec fn is_culprit(
  building: Str,
  windows: [Window],
  point: Point,
  before: [Block],
  after: [Block],
) -> Bool {
  require before.size <= 1 << 48

  any window in windows {
    is_clear(window, point, before) and any block in after {
      block.building == building and block.shape.blocks(window.eye(), point)
    }
  }
}

// Returns the buildings that cut a line to the point that was clear.
fn culprits(windows: [Window], point: Point, before: [Block], after: [Block]) -> Set<Text> {
  claim every building: Text {
    result.has(building) == is_culprit(building, windows, point, before, after)
  }

  var found = Set<Text>()
  for window in windows {
    if not is_clear(window, point, before) { continue }
    spec earlier = found
    for at, block in after {
      invariant every building: Text {
        found.has(building)
          == (earlier.has(building) or any i in 0..at {
            after[i].building == building and after[i].shape.blocks(window.eye(), point)
          })
      }

      if block.shape.blocks(window.eye(), point) { found.add(block.building) }
    }
  }

  found
}

proof fn culprits_agree(
  setting: Setting,
  before: [Block],
  after: [Block],
  period: Period,
  building: Text,
  point: Point,
) {
  require setting.windows.size <= 1 << 48
  require stood_before(before, setting, period),
    are_obstacles(after, setting.blocks, setting.target, period.end())

  claim setting.hides(building, point, period)
    == (not is_visible(setting.windows, point, after)
      and is_culprit(building, setting.windows, point, before, after))

  prove every window in setting.windows {
    is_clear(window, point, after) == setting.is_clear(window, point, period.end())
  }

  prove every window in setting.windows {
    is_clear(window, point, before) == setting.was_clear(window, point, period)
  }

  prove every window in setting.windows {
    setting.cuts(building, window, point, period.end()) == any block in after {
      block.building == building and block.shape.blocks(window.eye(), point)
    }
  }
}

fn count_each(edit hidden: Map<Text, Int>, buildings: Set<Text>) {
  proved require every _, count in hidden { count > 0 }
  claim every _, count in hidden { count > 0 }
  claim every name: Text {
    (hidden.get(name) else 0) == ((old hidden).get(name) else 0) + Int(buildings.has(name))
  }

  for building in buildings {
    invariant every _, count in hidden { count > 0 }
    invariant every name: Text {
      (hidden.get(name) else 0)
        == ((old hidden).get(name) else 0) + Int(buildings.has(name) and not _rest.has(name))
    }

    hidden.get_or_insert(building, 0) += 1
  }
}

// Names the buildings that are to blame when the city grows from `before` to `after`: those that
// cut a line that was clear, to a point that no window sees any more.
fn obstructions(
  windows: [Window],
  target: Target,
  before: [Block],
  after: [Block],
  setting: ProofOnly<Setting>,
  period: ProofOnly<Period>,
) -> List<Obstruction> {
  proved require setting.windows == windows and setting.target == target
  proved require stood_before(before, setting, period)
  proved require are_obstacles(after, setting.blocks, target, period.end())
  claim setting.blames(result, period)

  var hidden = Map<Text, Int>()
  for at, point in target.points {
    invariant every building: Text {
      (hidden.get(building) else 0)
        == target.points[..at].count(done => setting.hides(building, done, period))
    }

    prove every building: Text {
      setting.hides(building, point, period)
        == (not is_visible(windows, point, after)
          and is_culprit(building, windows, point, before, after))
    } by {
      culprits_agree(setting, before, after, period, building, point)
    }

    if is_visible(windows, point, after) { continue }
    count_each(edit hidden, culprits(windows, point, before, after))
  }

  ranked(hidden)
}

// The latest completion among the rows with the target's name, if that's still to come.
pub fn due_date(target: Target, blocks: [Block], today: time.Date) -> time.Date? {
  claim rules.is_due(target.name, blocks, today, result)

  var latest = today
  for block in blocks {
    if block.building == target.name and block.completion is some(due) and due > latest {
      latest = due
    }
  }

  if latest > today { latest } else { none }
}

// The dates after today on which a block rises.
fn coming_dates(blocks: [Block], today: time.Date) -> List<time.Date> {
  claim every date in result { date > today }
  claim every date in result {
    any block in blocks { block.rise == date }
  }

  claim every block in blocks {
    if block.rise is some(rise) and rise > today { result.has(rise) }
  }

  claim every j in 0..result.size {
    every i in 0..j { result[i] <= result[j] }
  }

  var dates = List<time.Date>()
  for block in blocks {
    if block.rise is some(rise) and rise > today { dates.push_unique(rise) }
  }

  dates.sorted()
}

fn losses(windows: [Window], target: Target, blocks: [Block], today: time.Date) -> List<Loss> {
  spec setting = Setting { windows, target, blocks }
  claim every loss in result {
    loss.date > today and loss.visible == setting.visible(loss.date)
  }

  claim every loss in result { setting.blames(loss.obstructions, :on(loss.date)) }
  claim every day: time.Date {
    if day >= today {
      foretold(setting.visible(today), result, day) == setting.visible(day)
    }
  }

  dates = coming_dates(blocks, today)
  var found = List<Loss>(), before = obstacles(blocks, target, today)
  spec var since = today
  for at, date in dates {
    invariant since == if at == 0 { today } else { dates[at - 1] }

    invariant every day: time.Date {
      if day >= today {
        foretold(setting.visible(today), found, day)
          == setting.visible(if day < since { day } else { since })
      }
    }

    after = obstacles(blocks, target, date)
    proof counts_agree(setting, before, since)
    proof counts_agree(setting, after, date)
    prove every block in blocks {
      if block.rise is some(rise) { rise <= since or rise >= date }
    }

    prove every day: time.Date {
      if since <= day and day < date { setting.visible(day) == setting.visible(since) }
    } by {
      rules.nothing_changes_between_rises(setting, since, day)
    }

    visible = count_visible(windows, target, after)
    if visible != count_visible(windows, target, before) {
      found.push(Loss {
        date,
        visible,
        obstructions: obstructions(
          windows,
          target,
          before,
          after,
          proof_only(setting),
          proof_only(Period.on(date)),
        ),
      })
    }

    before = after
    spec since = date
  }

  prove every day: time.Date {
    if since <= day { setting.visible(day) == setting.visible(since) }
  } by {
    rules.nothing_changes_between_rises(setting, since, day)
  }

  found
}

pub fn survey(windows: [Window], target: Target, blocks: [Block], today: time.Date) -> View {
  spec setting = Setting { windows, target, blocks }
  claim setting.has_counts(result, today)
  claim setting.has_names(result, today)

  standing = obstacles(blocks, target, today)
  proof counts_agree(setting, standing, today)

  // allow(slow-guard): this costs nothing beside the counting.
  View {
    points: target.points.size,
    facing: count_visible(windows, target, []),
    visible: count_visible(windows, target, standing),
    obstructions: obstructions(
      windows,
      target,
      [],
      standing,
      proof_only(setting),
      proof_only(Period.up_to(today)),
    ),
    losses: losses(windows, target, blocks, today),
  }
}
