// When an apartment may be advertised with a view, and for how long.
import time
import ./findings { Course, Fall }
import ./rules { Setting, foretold }
import ./view { Loss, View }

pub type Percent = Decimal(1)
pub type Threshold = Percent where 0 < it <= 100, "must be above 0 and at most 100"

pub data Label { text: Text, threshold: Threshold }

// Rounds down, so a printed share reaches a threshold only if the exact one does.
pub fn share(count: Int, points: Int) -> Percent {
  require points > 0, 0 <= count <= points

  claim result.units * points <= count * 1000 < (result.units + 1) * points

  Percent.units(count * 1000 / points)
}

spec fn Label.is_deserved(self, visible: Int, points: Int) -> Bool {
  visible * 1000 >= @threshold.units * points
}

// A target's labels, with the highest threshold first.
pub type Grades { pub readonly labels: List<Label> }
  claim every j in 0..@labels.size {
    every i in 0..j {
      @labels[i].threshold > @labels[j].threshold and @labels[i].text != @labels[j].text
    }
  }

// A label's place among its target's.
pub type Grade = Size

// What a new grade has in common with an earlier one.
pub type Clash = label | threshold

pub fn Grades.new(take label: Label) -> Grades { Grades { labels: [label] } }

pub fn Grades.add(edit self, take label: Label) {
  claim fails == any other in old @labels {
    other.text == (old label).text or other.threshold == (old label).threshold
  }

  claim if succeeds { is_permutation(@labels, old @labels + [old label]) }

  if @labels.any(other => other.text == label.text) { fail Clash.label }
  if @labels.any(other => other.threshold == label.threshold) { fail Clash.threshold }
  @labels.insert(@labels.partition_point(other => other.threshold > label.threshold), label)
}

pub fn Grades.highest_met(self, seen: Percent) -> Grade? {
  claim @is_highest(result, seen.units, 1000)

  grade = @labels.partition_point(label => label.threshold > seen)
  if grade < @labels.size { grade } else { none }
}

// No grade that the view deserves has a higher threshold, and there's none only if it deserves
// none.
spec fn Grades.is_highest(self, grade: Grade?, visible: Int, points: Int) -> Bool {
  at = grade else return every label in @labels { not label.is_deserved(visible, points) }
  at < @labels.size and @labels[at].is_deserved(visible, points) and every label in @labels {
    if label.is_deserved(visible, points) { label.threshold <= @labels[at].threshold }
  }
}

// On `date`, one grade ends, and `next` takes its place.
pub data Change { date: time.Date, next: Grade? }

// An apartment holds `first` from `start`, or already if there's no `start`.
pub data Verdict { start: time.Date?, first: Grade?, changes: List<Change> }

pub fn Verdict.ends_on(self, date: time.Date) -> Bool {
  @changes.any(change => change.date == date)
}

spec fn grade_after(first: Grade?, changes: [Change], date: time.Date) -> Grade? {
  last = changes.last() else return first
  if last.date <= date { last.next } else { grade_after(first, changes[..changes.size - 1], date) }
}

// The grade that a line promises for a date.
pub spec fn Verdict.grade_on(self, date: time.Date) -> Grade? {
  if @start is some(start) and date < start { none } else { grade_after(@first, @changes, date) }
}

spec fn count_after(visible: Int, falls: [Fall], date: time.Date) -> Int {
  claim result == visible or any fall in falls { fall.visible == result }

  last = falls.last() else return visible
  if last.date <= date { last.visible } else { count_after(visible, falls[..falls.size - 1], date) }
}

// The count once the first `done` falls have happened.
pub spec fn count_before(visible: Int, falls: [Fall], done: Int) -> Int {
  falls.get(done - 1)?.visible else visible
}

fn Grades.for_count(self, visible: Int, points: Int) -> Grade? {
  require points > 0, 0 <= visible <= points

  claim @is_highest(result, visible, points)

  @highest_met(share(visible, points))
}

// Each change comes later than the one before, and ends a grade for a lower one or for none.
spec fn steps_down(first: Grade?, changes: [Change]) -> Bool {
  every i in 0..changes.size {
    (if i == 0 { first } else { changes[i - 1].next }) is some(held)
      and not (changes[i].next is some(next) and next <= held)
      and (i == 0 or changes[i - 1].date < changes[i].date)
  }
}

// Says whether the fall `at` comes after the due date, and takes the view below some threshold.
spec fn Grades.ends_a_grade(self, seen: Course, due: time.Date?, at: Int) -> Bool {
  fall = seen.falls.get(at) else return false
  not (due is some(start) and fall.date <= start) and any label in @labels {
    label.is_deserved(count_before(seen.visible, seen.falls, at), seen.points)
      and not label.is_deserved(fall.visible, seen.points)
  }
}

// If the landmark isn't finished, its first grade is judged on its `due` date.
pub fn Grades.verdict(self, seen: Course, due: time.Date?) -> Verdict {
  claim result.start == due

  // No resident is promised a grade for longer than it lasts, or a lower one than the view earns.
  claim every date: time.Date {
    if not (due is some(start) and date < start) {
      @is_highest(result.grade_on(date), count_after(seen.visible, seen.falls, date), seen.points)
    }
  }

  claim if seen.visible == 0 { result.first is none }
  claim every change in result.changes { not (due is some(start) and change.date <= start) }
  claim steps_down(result.first, result.changes)

  // There's an "until" on just the falls after the due date that change the grade.
  claim every change in result.changes {
    any fall in seen.falls { fall.date == change.date }
  }

  claim every i in 0..seen.falls.size {
    (any change in result.changes { change.date == seen.falls[i].date })
      == @ends_a_grade(seen, due, i)
  }

  var first = @for_count(seen.visible, seen.points), held = first, changes = List<Change>()
  for at, fall in seen.falls {
    invariant @is_highest(held, count_before(seen.visible, seen.falls, at), seen.points)
    invariant held == if changes.last() is some(last) { last.next } else { first }
    invariant steps_down(first, changes)
    invariant every change in changes {
      any i in 0..at { seen.falls[i].date == change.date }
    }

    invariant every i in 0..at {
      (any change in changes { change.date == seen.falls[i].date }) == @ends_a_grade(seen, due, i)
    }

    invariant if seen.visible == 0 { first is none }
    invariant every change in changes {
      at > 0
        and change.date <= seen.falls[at - 1].date
        and not (due is some(start) and change.date <= start)
    }

    invariant every date: time.Date {
      if not (due is some(start) and date < start) {
        @is_highest(
          grade_after(first, changes, date),
          count_after(seen.visible, seen.falls[..at], date),
          seen.points,
        )
      }
    }

    next = @for_count(fall.visible, seen.points)
    if due is some(start) and fall.date <= start {
      first = next
    } else if next != held {
      changes.push(Change { date: fall.date, next })
    }

    held = next
  }

  Verdict { start: due, first, changes }
}

// What a run on `today` has found, when it comes to judge a label.
pub spec data Run { setting: Setting, today: time.Date, seen: View, due: time.Date? }

// The run's counts and due date are true, and `course` has those counts.
pub spec fn Run.is_true(self, course: Course) -> Bool {
  @setting.has_counts(@seen, @today)
    and rules.is_due(@setting.target.name, @setting.blocks, @today, @due)
    and course.points == @seen.points
    and course.visible == @seen.visible
    and course.falls.size == @seen.losses.size
    and every i in 0..@seen.losses.size {
      course.falls[i].date == @seen.losses[i].date
        and course.falls[i].visible == @seen.losses[i].visible
    }
}

proof fn counts_agree(visible: Int, falls: [Fall], losses: [Loss], date: time.Date) {
  require falls.size == losses.size
  require every i in 0..falls.size {
    falls[i].date == losses[i].date and falls[i].visible == losses[i].visible
  }

  claim count_after(visible, falls, date) == foretold(visible, losses, date)

  if falls.size > 0 {
    counts_agree(visible, falls[..falls.size - 1], losses[..losses.size - 1], date)
  }
}

// Given true counts, a line promises no grade until its landmark is finished, and from then on the
// highest that the view will deserve, on dates that are in the timeline or not. That doesn't depend
// on `today`, so a run on any later date agrees.
pub proof fn a_grade_lasts_as_long_as_its_view(run: Run, course: Course, date: time.Date) {
  require run.is_true(course), run.today <= date

  spec setting = run.setting
  spec grades = setting.target.grades
  claim if rules.is_finished(setting.target.name, setting.blocks, date) {
    grades.is_highest(
      grades.verdict(course, run.due).grade_on(date),
      setting.visible(date),
      setting.target.points.size,
    )
  } else {
    grades.verdict(course, run.due).grade_on(date) is none
  }

  counts_agree(course.visible, course.falls, run.seen.losses, date)
}

// No date gains a grade, or a higher one. The buildings that are added may be parts of the
// landmark.
pub proof fn adding_buildings_never_raises_a_grade(
  fewer: Run,
  before: Course,
  more: Run,
  after: Course,
  date: time.Date,
) {
  require fewer.is_true(before), more.is_true(after), fewer.today <= date, more.today <= date
  require fewer.setting.windows == more.setting.windows, fewer.setting.target == more.setting.target
  require every block in fewer.setting.blocks { more.setting.blocks.has(block) }

  spec grades = fewer.setting.target.grades
  claim if grades.verdict(after, more.due).grade_on(date) is some(now) {
    grades.verdict(before, fewer.due).grade_on(date) is some(was)
      and grades.labels[now].threshold <= grades.labels[was].threshold
  }

  a_grade_lasts_as_long_as_its_view(fewer, before, date)
  a_grade_lasts_as_long_as_its_view(more, after, date)
  rules.more_obstacles_hide_more(fewer.setting, date, more.setting, date)
}

// A greater `--early` gains no date a grade, or a higher one, even if the landmark isn't finished.
pub proof fn more_months_never_raise_a_grade(
  hopeful: Run,
  before: Course,
  fewer: Int,
  safer: Run,
  after: Course,
  more: Int,
  date: time.Date,
) {
  require hopeful.is_true(before), safer.is_true(after), hopeful.today <= date, safer.today <= date
  require rules.is_earlier(safer.setting, more, hopeful.setting, fewer)

  spec grades = hopeful.setting.target.grades
  claim if grades.verdict(after, safer.due).grade_on(date) is some(now) {
    grades.verdict(before, hopeful.due).grade_on(date) is some(was)
      and grades.labels[now].threshold <= grades.labels[was].threshold
  }

  a_grade_lasts_as_long_as_its_view(hopeful, before, date)
  a_grade_lasts_as_long_as_its_view(safer, after, date)
  rules.more_months_never_improve_a_view(safer.setting, more, hopeful.setting, fewer, date)
}
