import ./findings { Blame, Fall }
import ./samples { new_year }

// Judges a view of 3,000 points, which drops to each of `later` in the years from 2030 on.
fn verdict(threshold: Threshold, visible: Int, later: [Int], due: Int? = none) -> Verdict {
  falls = List.filled_by(later.size, i => Fall {
    date: new_year(2030 + i),
    day: i,
    visible: later[i],
    blame: Blame { first: i, end: i + 1, count: 1 },
  })

  seen = Course { points: 3000, facing: 3000, visible, falls }
  Label { text: "Sea view", threshold }.verdict(seen, due.map(year => new_year(year)))
}

expect share(2, 3) == 66.6
expect verdict(25, 750, []) == :earned(none, none)
expect verdict(25, 749, []) == :unearned
expect verdict(100, 2999, []) == :unearned
expect verdict(0.1, 3, []) == :earned(none, none)
expect verdict(25, 900, [750]) == :earned(none, none)
expect verdict(25, 900, [750, 749, 0]) == :earned(none, new_year(2031))
expect verdict(25, 700, [0]) == :unearned

// A fall on the due date counts against the label, and a later one ends it.
expect verdict(25, 900, [750], due: 2030) == :earned(new_year(2030), none)
expect verdict(25, 900, [750, 749], due: 2030) == :earned(new_year(2030), new_year(2031))
expect verdict(25, 900, [750, 749], due: 2031) == :unearned
expect verdict(25, 900, [749], due: 2040) == :unearned
expect verdict(25, 749, [], due: 2030) == :unearned

fn sea_grades() -> Grades {
  var grades = Grades(Label { text: "Sea view", threshold: 50 })
  grades.add(Label { text: "Glimpse", threshold: 10 }) catch _ { panic("it's new") }
  grades.add(Label { text: "Full", threshold: 90 }) catch _ { panic("it's new") }
  grades
}

expect sea_grades().labels.map(label => label.text) == ["Full", "Sea view", "Glimpse"]

test "a share gets the highest grade whose threshold it meets" {
  shares: List<Percent> = [100, 90, 89.9, 50, 49.9, 10, 9.9, 0]
  expect shares.map(seen => sea_grades().highest_met(seen)) == [0, 0, 1, 1, 2, 2, none, none]
}

test "no two grades share a label or a threshold" {
  var grades = sea_grades()
  expect grades.add(Label { text: "Full", threshold: 95 }) fails Clash.label
  expect grades.add(Label { text: "Sliver", threshold: 10.0 }) fails Clash.threshold
  expect grades == sea_grades()
}
