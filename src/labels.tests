import ./findings { Blame, Fall }
import ./samples { new_year }

// Judges a view of 3,000 points, which drops to each of `later` in the years from 2030 on.
fn verdict(threshold: Threshold, visible: Int, later: [Int]) -> Verdict {
  falls = List.filled_by(later.size, i => Fall {
    date: new_year(2030 + i),
    day: i,
    visible: later[i],
    blame: Blame { first: i, end: i + 1, count: 1 },
  })

  seen = Course { points: 3000, facing: 3000, visible, falls }
  Label { text: "Sea view", threshold }.verdict(seen)
}

expect share(2, 3) == 66.6
expect verdict(25, 750, []) == :lasting
expect verdict(25, 749, []) == :unearned
expect verdict(100, 2999, []) == :unearned
expect verdict(0.1, 3, []) == :lasting
expect verdict(25, 900, [750]) == :lasting
expect verdict(25, 900, [750, 749, 0]) == :until(new_year(2031))
expect verdict(25, 700, [0]) == :unearned
