// What makes a view true, in terms of single sight lines. This defines every count and every list
// of buildings, and shares only the geometry with the surveys. The rules about counts that follow
// from it are proved at the end of this file, and those about grades at the end of labels.stet.
import time
import ./geometry { Cuboid, Point, Window, unit }
import ./site { Block, Target }
import ./view { Loss, Obstruction, View }

// One apartment's windows, a target, and the buildings around them.
pub spec data Setting { windows: List<Window>, target: Target, blocks: List<Block> }

// A block rises `months` before its completion, on the same day of the month or else on that
// month's last. It has always stood if it has no completion, or if the calendar has no such month.
pub spec fn rises_early(block: Block, months: Int) -> Bool {
  due = block.completion else return block.rise is none
  rise = block.rise else return 12 * due.year + due.month <= months
  12 * (due.year - rise.year) + due.month - rise.month == months
    and rise.day == min(due.day, time.days_in_month(rise.year, rise.month))
}

// A block is there from the date that it rises, and a landmark doesn't hide itself.
pub spec fn is_obstacle(block: Block, target: Target, date: time.Date) -> Bool {
  block.building != target.name and not (block.rise is some(rise) and rise > date)
}

// The box's center is in or on the part's outline on the map, once that's 400 m wider and deeper.
pub spec fn is_near_part(box: Cuboid, part: Cuboid) -> Bool {
  (east, north) = (box.x - part.x, box.y - part.y)
  across = east * part.bearing.north - north * part.bearing.east
  along = east * part.bearing.east + north * part.bearing.north
  2 * across.abs() <= (part.width + 40_000) * unit
    and 2 * along.abs() <= (part.depth + 40_000) * unit
}

// Each block that has a target's name is near that target. Only those blocks are seen through.
pub spec fn landmark_rows_are_near(blocks: [Block], targets: [Target]) -> Bool {
  every block in blocks {
    every target in targets {
      block.building != target.name or any part in target.parts { is_near_part(block.shape, part) }
    }
  }
}

// A landmark is finished once all the rows with its name are, so a target that has none always is.
pub spec fn is_finished(name: Str, blocks: [Block], date: time.Date) -> Bool {
  every block in blocks {
    not (block.building == name and block.completion is some(due) and due > date)
  }
}

// A landmark is due on the first date that it's finished, or has no due date if it's finished
// today.
pub spec fn is_due(name: Str, blocks: [Block], today: time.Date, due: time.Date?) -> Bool {
  date = due else return is_finished(name, blocks, today)
  date > today
    and is_finished(name, blocks, date)
    and any block in blocks { block.building == name and block.completion == date }
}

pub spec fn Setting.is_clear(self, window: Window, point: Point, date: time.Date) -> Bool {
  window.faces(point) and every block in @blocks {
    not (is_obstacle(block, @target, date) and block.shape.blocks(window.eye(), point))
  }
}

pub spec fn Setting.sees(self, point: Point, date: time.Date) -> Bool {
  any window in @windows { @is_clear(window, point, date) }
}

pub spec fn Setting.visible(self, date: time.Date) -> Int {
  @target.points.count(point => @sees(point, date))
}

pub spec fn Setting.facing(self) -> Int {
  @target.points.count(point => any window in @windows { window.faces(point) })
}

// The count that a timeline gives for a date: that of its last loss by then.
pub spec fn foretold(visible: Int, losses: [Loss], date: time.Date) -> Int {
  claim result == visible or any loss in losses { loss.date <= date and loss.visible == result }

  last = losses.last() else return visible
  if last.date <= date { last.visible } else { foretold(visible, losses[..losses.size - 1], date) }
}

// Each count is right, and the timeline misses no date.
pub spec fn Setting.has_counts(self, seen: View, today: time.Date) -> Bool {
  seen.points == @target.points.size
    and seen.facing == @facing()
    and seen.visible == @visible(today)
    and (every loss in seen.losses { loss.date > today and loss.visible == @visible(loss.date) })
    and every date: time.Date {
      if date >= today { foretold(seen.visible, seen.losses, date) == @visible(date) }
    }
}

// A list of buildings explains either all that's hidden by a date, or what's lost on that date.
pub type Period = up_to(time.Date) | on(time.Date)

pub spec fn Period.end(self) -> time.Date {
  match self {
    :up_to(date) | :on(date) => date
  }
}

// Says whether a block stood before the period. `up_to` starts from an empty city.
pub spec fn Period.starts_after(self, block: Block) -> Bool {
  self is :on(date) and not (block.rise is some(rise) and rise >= date)
}

pub spec fn Setting.was_clear(self, window: Window, point: Point, period: Period) -> Bool {
  window.faces(point) and every block in @blocks {
    not (period.starts_after(block)
      and block.building != @target.name
      and block.shape.blocks(window.eye(), point))
  }
}

pub spec fn Setting.cuts(
  self,
  building: Str,
  window: Window,
  point: Point,
  date: time.Date,
) -> Bool {
  any block in @blocks {
    block.building == building
      and is_obstacle(block, @target, date)
      and block.shape.blocks(window.eye(), point)
  }
}

// A building hides a point that no window sees any more, if it cuts a line to it that was clear.
pub spec fn Setting.hides(self, building: Str, point: Point, period: Period) -> Bool {
  not @sees(point, period.end()) and any window in @windows {
    @was_clear(window, point, period) and @cuts(building, window, point, period.end())
  }
}

pub spec fn Setting.hidden(self, building: Str, period: Period) -> Int {
  @target.points.count(point => @hides(building, point, period))
}

// The list has just the buildings that hide something, each once with its count, and worst first.
pub spec fn Setting.blames(self, named: [Obstruction], period: Period) -> Bool {
  opaque

  (every one in named {
    one.hidden > 0 and one.hidden == @hidden(one.building, period)
  })
    and (every building: Text {
      if @hidden(building, period) > 0 {
        any one in named { one.building == building }
      }
    })
    and view.is_ranked(named)
}

pub spec fn Setting.has_names(self, seen: View, today: time.Date) -> Bool {
  @blames(seen.obstructions, :up_to(today))
    and every loss in seen.losses { @blames(loss.obstructions, :on(loss.date)) }
}

// Neither adding buildings nor waiting for a later date improves a view.
pub proof fn more_obstacles_hide_more(
  fewer: Setting,
  first: time.Date,
  more: Setting,
  last: time.Date,
) {
  require fewer.windows == more.windows, fewer.target == more.target, first <= last
  require every block in fewer.blocks { more.blocks.has(block) }

  claim more.visible(last) <= fewer.visible(first)

  prove every point in more.target.points {
    if more.sees(point, last) { fewer.sees(point, first) }
  }
}

// Adding buildings improves a view neither today nor on any date of its timeline.
pub proof fn adding_buildings_never_improves_a_timeline(
  fewer: Setting,
  before: View,
  more: Setting,
  after: View,
  today: time.Date,
  date: time.Date,
) {
  require fewer.windows == more.windows, fewer.target == more.target, today <= date
  require every block in fewer.blocks { more.blocks.has(block) }
  require fewer.has_counts(before, today), more.has_counts(after, today)

  claim after.visible <= before.visible
  claim foretold(after.visible, after.losses, date) <= foretold(before.visible, before.losses, date)

  more_obstacles_hide_more(fewer, today, more, today)
  more_obstacles_hide_more(fewer, date, more, date)
}

// The two are read from the same files, and `safer` has as many months of `--early`, or more.
pub spec fn is_earlier(safer: Setting, more: Int, hopeful: Setting, fewer: Int) -> Bool {
  fewer <= more
    and safer.windows == hopeful.windows
    and safer.target == hopeful.target
    and safer.blocks.size == hopeful.blocks.size
    and every i in 0..safer.blocks.size {
      safer.blocks[i] == Block { ..hopeful.blocks[i], rise: safer.blocks[i].rise }
        and rises_early(safer.blocks[i], more)
        and rises_early(hopeful.blocks[i], fewer)
    }
}

pub proof fn more_months_never_improve_a_view(
  safer: Setting,
  more: Int,
  hopeful: Setting,
  fewer: Int,
  date: time.Date,
) {
  require is_earlier(safer, more, hopeful, fewer)

  claim safer.visible(date) <= hopeful.visible(date)

  prove every i in 0..safer.blocks.size {
    if is_obstacle(hopeful.blocks[i], hopeful.target, date) {
      is_obstacle(safer.blocks[i], safer.target, date)
    }
  }

  prove every point in safer.target.points {
    if safer.sees(point, date) { hopeful.sees(point, date) }
  }
}

pub proof fn no_clear_line_goes_behind_its_wall(
  setting: Setting,
  window: Window,
  point: Point,
  date: time.Date,
) {
  claim if setting.is_clear(window, point, date) { not window.has_behind_wall(point) }
}

// Whatever is built, a view has no more points than are in front of its windows' walls.
pub proof fn nothing_is_seen_behind_the_walls(setting: Setting, date: time.Date) {
  claim setting.visible(date) <= setting.facing()
  claim setting.facing() <= setting.target.points.count(point => any window in setting.windows {
    not window.has_behind_wall(point)
  })
}

pub proof fn nothing_changes_between_rises(setting: Setting, first: time.Date, last: time.Date) {
  require first <= last
  require every block in setting.blocks {
    if block.rise is some(rise) { rise <= first or rise > last }
  }

  claim setting.visible(first) == setting.visible(last)
}
