// What makes a view true, in terms of single sight lines, and the rules that follow from that. It
// shares only the geometry with the surveys.
import time
import ./geometry { Point, Window }
import ./site { Block, Target }
import ./view { Loss, View }

// One apartment's windows, a target, and the buildings around them.
pub spec data Setting { windows: List<Window>, target: Target, blocks: List<Block> }

// A block is there from its completion date on, and a landmark doesn't hide itself.
pub spec fn is_obstacle(block: Block, target: Target, date: time.Date) -> Bool {
  block.building != target.name and not (block.completion is some(due) and due > date)
}

pub spec fn Setting.is_clear(self, window: Window, point: Point, date: time.Date) -> Bool {
  window.faces(point) and every block in @blocks {
    not (is_obstacle(block, @target, date) and block.shape.blocks(window.eye(), point))
  }
}

pub spec fn Setting.sees(self, point: Point, date: time.Date) -> Bool {
  any window in @windows { @is_clear(window, point, date) }
}

pub spec fn Setting.visible(self, date: time.Date) -> Int {
  @target.points.count(point => @sees(point, date))
}

pub spec fn Setting.facing(self) -> Int {
  @target.points.count(point => any window in @windows { window.faces(point) })
}

// The count that a timeline gives for a date: that of its last loss by then.
pub spec fn foretold(visible: Int, losses: [Loss], date: time.Date) -> Int {
  claim result == visible or any loss in losses { loss.date <= date and loss.visible == result }

  last = losses.last() else return visible
  if last.date <= date { last.visible } else { foretold(visible, losses[..losses.size - 1], date) }
}

// Each count is right, and the timeline misses no date.
pub spec fn Setting.has_counts(self, seen: View, today: time.Date) -> Bool {
  seen.points == @target.points.size
    and seen.facing == @facing()
    and seen.visible == @visible(today)
    and (every loss in seen.losses { loss.date > today and loss.visible == @visible(loss.date) })
    and every date: time.Date {
      if date >= today { foretold(seen.visible, seen.losses, date) == @visible(date) }
    }
}

pub proof fn nothing_changes_between_completions(
  setting: Setting,
  first: time.Date,
  last: time.Date,
) {
  require first <= last
  require every block in setting.blocks {
    if block.completion is some(due) { due <= first or due > last }
  }

  claim setting.visible(first) == setting.visible(last)

  prove every block in setting.blocks {
    is_obstacle(block, setting.target, first) == is_obstacle(block, setting.target, last)
  }

  prove every point in setting.target.points {
    setting.sees(point, first) == setting.sees(point, last)
  }
}
