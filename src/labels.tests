import ./findings { Blame, Fall }
import ./samples { grades_of, new_year }

// Judges a view of 3,000 points, which drops to each of `later` in the years from 2030 on.
fn judge(grades: Grades, visible: Int, later: [Int], due: Int? = none) -> Verdict {
  falls = List.filled_by(later.size, i => Fall {
    date: new_year(2030 + i),
    day: i,
    visible: later[i],
    blame: Blame { first: i, end: i + 1, count: 1 },
  })

  seen = Course { points: 3000, facing: 3000, visible, falls }
  grades.verdict(seen, due.map(year => new_year(year)))
}

fn verdict(threshold: Threshold, visible: Int, later: [Int], due: Int? = none) -> Verdict {
  judge(Grades(Label { text: "Sea view", threshold }), visible, later, due)
}

fn earned(first: Grade, changes: [(Int, Grade?)] = [], start: Int? = none) -> Verdict {
  Verdict {
    start: start.map(year => new_year(year)),
    first,
    changes: changes.map(((year, next)) => Change { date: new_year(year), next }),
  }
}

fn unearned(due: Int? = none) -> Verdict {
  Verdict { start: due.map(year => new_year(year)), first: none, changes: [] }
}

expect share(2, 3) == 66.6
expect verdict(25, 750, []) == earned(0)
expect verdict(25, 749, []) == unearned()
expect verdict(100, 2999, []) == unearned()
expect verdict(0.1, 3, []) == earned(0)
expect verdict(25, 900, [750]) == earned(0)
expect verdict(25, 900, [750, 749, 0]) == earned(0, [(2031, none)])
expect verdict(25, 700, [0]) == unearned()

// A fall on the due date counts against the label, and a later one ends it.
expect verdict(25, 900, [750], due: 2030) == earned(0, start: 2030)
expect verdict(25, 900, [750, 749], due: 2030) == earned(0, [(2031, none)], start: 2030)
expect verdict(25, 900, [750, 749], due: 2031) == unearned(2031)
expect verdict(25, 900, [749], due: 2040) == unearned(2040)
expect verdict(25, 749, [], due: 2030) == unearned(2030)

fn sea_grades() -> Grades {
  grades_of([
    Label { text: "Sea view", threshold: 50 },
    Label { text: "Glimpse", threshold: 10 },
    Label { text: "Full", threshold: 90 },
  ])
}

expect sea_grades().labels.map(label => label.text) == ["Full", "Sea view", "Glimpse"]

test "a share gets the highest grade whose threshold it meets" {
  shares: List<Percent> = [100, 90, 89.9, 50, 49.9, 10, 9.9, 0]
  expect shares.map(seen => sea_grades().highest_met(seen)) == [0, 0, 1, 1, 2, 2, none, none]
}

test "no two grades share a label or a threshold" {
  var grades = sea_grades()
  expect grades.add(Label { text: "Full", threshold: 95 }) fails Clash.label
  expect grades.add(Label { text: "Sliver", threshold: 10.0 }) fails Clash.threshold
  expect grades == sea_grades()
}

test "grades come in turn, without those that a fall skips" {
  expect judge(sea_grades(), 3000, [2700, 2699, 1500, 1499]) == earned(0, [(2031, 1), (2033, 2)])
  expect judge(sea_grades(), 3000, [300, 299, 0]) == earned(0, [(2030, 2), (2031, none)])
  expect judge(sea_grades(), 3000, [0]) == earned(0, [(2030, none)])
}

test "an unfinished landmark's first grade is the one on its due date" {
  expect judge(sea_grades(), 3000, [2000, 1000, 0], due: 2031)
    == earned(2, [(2032, none)], start: 2031)
}
