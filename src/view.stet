// What one apartment sees of one target. Each count is of the target's points.
import time

pub data View {
  points: Int,
  facing: Int,                      // in front of the wall of at least one window
  visible: Int,                     // at the end of a clear sight line from at least one window
  obstructions: List<Obstruction>,  // the standing buildings that hide the difference
  losses: List<Loss>,
} where points > 0, 0 <= visible <= facing <= points, is_timeline(losses, visible)

// On `date`, construction cuts the view down to `visible`.
pub data Loss { date: time.Date, visible: Int, obstructions: List<Obstruction> }

// Says whether each loss comes later than the one before, and leaves less.
fn is_timeline(losses: [Loss], visible: Int) -> Bool {
  (losses.all(loss => 0 <= loss.visible < visible)) and every i in 1..losses.size {
    losses[i - 1].date < losses[i].date and losses[i - 1].visible > losses[i].visible
  }
}

// A building is in the way of `hidden` of the points that are lost. Others may be in their way too.
pub data Obstruction { building: Text, hidden: Size }

// The worst building comes first, ties are in order of name, and none comes twice.
pub spec fn is_ranked(named: [Obstruction]) -> Bool {
  every j in 0..named.size {
    every i in 0..j {
      named[i].building != named[j].building
        and (named[i].hidden > named[j].hidden
          or (named[i].hidden == named[j].hidden and named[i].building <= named[j].building))
    }
  }
}

// Takes how many points each building hides.
pub fn ranked(hidden: Map<Text, Int>) -> List<Obstruction> {
  proved require every _, count in hidden { count > 0 }
  claim is_ranked(result)
  claim every one in result { hidden.get(one.building) == one.hidden }
  claim every building, _ in hidden {
    any one in result { one.building == building }
  }

  var named = hidden.map((building, count) => Obstruction { building, hidden: count })
  named.sort_by(one => (-one.hidden, one.building[..]))
  named
}
