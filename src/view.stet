// What one apartment sees of one target. Each count is of the target's points.
import time

pub data View {
  points: Int,
  facing: Int,                      // in front of the wall of at least one window
  visible: Int,                     // at the end of a clear sight line from at least one window
  obstructions: List<Obstruction>,  // the standing buildings that hide the difference
  losses: List<Loss>,
} where points > 0, 0 <= visible <= facing <= points, is_timeline(losses, visible)

// On `date`, construction cuts the view down to `visible`.
pub data Loss { date: time.Date, visible: Int, obstructions: List<Obstruction> }

// Says whether each loss comes later than the one before, and leaves less.
fn is_timeline(losses: [Loss], visible: Int) -> Bool {
  (losses.all(loss => 0 <= loss.visible < visible)) and every i in 1..losses.size {
    losses[i - 1].date < losses[i].date and losses[i - 1].visible > losses[i].visible
  }
}

// A building is in the way of `hidden` of the points that are lost. Others may be in their way too.
pub data Obstruction { building: Text, hidden: Int }

// Leaves out the buildings that hide nothing, and puts the worst first.
pub fn ranked(take obstructions: List<Obstruction>) -> List<Obstruction> {
  obstructions.retain(obstruction => obstruction.hidden > 0)
  obstructions.sort_by(obstruction => (-obstruction.hidden, obstruction.building[..]))
  obstructions
}
