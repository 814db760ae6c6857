// How wide an apartment may be. Rows with one name that are further apart are likely to be two
// towers' apartments, of which one could earn a label from the other's window.
import ./geometry { Window }

// In meters. The greatest allows any two places on the map.
pub type Span = Int where 1 <= it <= 20_000_000

pub fn is_too_wide(windows: [Window], span: Span) -> Bool {
  first = windows.first() else return false
  var west = first.x, east = first.x, south = first.y, north = first.y
  var bottom = first.z, top = first.z
  for window in windows {
    (west, east) = (min(west, window.x), max(east, window.x))
    (south, north) = (min(south, window.y), max(north, window.y))
    (bottom, top) = (min(bottom, window.z), max(top, window.z))
  }

  max(east - west, max(north - south, top - bottom)) > 100 * span
}
