// How wide an apartment may be. Rows with one name that are further apart are likely to be two
// towers' apartments, of which one could earn a label from the other's window.
import ./geometry { Position, Window }

// In meters. The greatest allows any two places on the map.
pub type Span = Int where 1 <= it <= 20_000_000

// No two windows differ by more than the span along any axis.
pub spec fn fits(windows: [Window], span: Int) -> Bool {
  every a in windows {
    every b in windows {
      a.x - b.x <= 100 * span and a.y - b.y <= 100 * span and a.z - b.z <= 100 * span
    }
  }
}

pub fn is_too_wide(windows: [Window], span: Span) -> Bool {
  claim result == not fits(windows, span)

  reach(windows, w => w.x) > 100 * span
    or reach(windows, w => w.y) > 100 * span
    or reach(windows, w => w.z) > 100 * span
}

// How far apart the two furthest windows are, along one axis.
fn reach(windows: [Window], axis: fn(Window) -> Position) -> Int {
  lowest = windows.min_by(axis) else return 0
  highest = windows.max_by(axis) else return 0
  axis(highest) - axis(lowest)
}
