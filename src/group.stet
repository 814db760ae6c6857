// Apartments that are surveyed together.
import ./geometry { Window }
import ./outlook { Owner }
import ./patches { Spot }
import ./tally { group_size }

// Up to 32 apartments. They may be anywhere, but the survey is quickest if they're in one tower.
pub type Group {
  pub readonly size: Int where 0 <= it <= group_size = 0,
  pub readonly windows: List<Window> = [],
  pub readonly eyes: List<Spot> = [],
  pub readonly owners: List<Owner> = [],  // for each window
}

pub fn Group.new() -> Group { Group {} }

pub fn Group.add(edit self, windows: [Window]) {
  require @size < group_size

  for window in windows {
    @windows.push(window)
    @eyes.push(Spot(window.eye()))
    @owners.push(u8(@size))
  }

  @size += 1
}
