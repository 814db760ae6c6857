// Apartments that are surveyed together.
import ./geometry { Window }
import ./outlook { Owner }
import ./patches { Spot }
import ./tally { group_size }

// Up to 32 apartments. They may be anywhere, but the survey is quickest if they're in one tower.
pub type Group {
  pub readonly size: Int where 0 <= it <= group_size = 0,
  pub readonly windows: List<Window> = [],
  pub readonly eyes: List<Spot> = [],
  pub readonly owners: List<Owner> = [],      // for each window
  pub readonly crowds: List<List<u32>> = [],  // the windows of each place, in order
}

pub fn Group.new() -> Group { Group {} }

// Beams from windows that are further apart than this would take in much of the city.
const widest_crowd = 15_000

fn can_share_crowd(a: Window, b: Window) -> Bool {
  max((a.x - b.x).abs(), (a.y - b.y).abs()) <= widest_crowd
}

pub fn Group.add(edit self, windows: [Window]) {
  require @size < group_size

  for window in windows {
    at = @crowds.find_last_where(crowd => can_share_crowd(@windows[crowd[0]], window))
      else @crowds.size
    @crowds.grow_to(at + 1, [])
    @crowds[at].push(u32(@windows.size))
    @windows.push(window)
    @eyes.push(Spot(window.eye()))
    @owners.push(u8(@size))
  }

  @size += 1
}
