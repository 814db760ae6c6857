// When an apartment may be advertised with a view, and for how long.
import time
import ./findings { Course }
import ./rules { Setting, foretold }
import ./view { View }

pub type Percent = Decimal(1)
pub type Threshold = Percent where 0 < it <= 100, "must be above 0 and at most 100"

pub data Label { text: Text, threshold: Threshold }

// Rounds down, so a printed share reaches a threshold only if the exact one does.
pub fn share(count: Int, points: Int) -> Percent {
  require points > 0, 0 <= count <= points

  claim result.units * points <= count * 1000 < (result.units + 1) * points

  Percent.units(count * 1000 / points)
}

spec fn Label.is_deserved(self, visible: Int, points: Int) -> Bool {
  visible * 1000 >= @threshold.units * points
}

// A target's labels, with the highest threshold first.
pub type Grades { pub readonly labels: List<Label> }
  claim every j in 0..@labels.size {
    every i in 0..j {
      @labels[i].threshold > @labels[j].threshold and @labels[i].text != @labels[j].text
    }
  }

// A label's place among its target's.
pub type Grade = Size

// What a new grade has in common with an earlier one.
pub type Clash = label | threshold

pub fn Grades.new(take label: Label) -> Grades { Grades { labels: [label] } }

pub fn Grades.add(edit self, take label: Label) {
  if @labels.any(other => other.text == label.text) { fail Clash.label }
  if @labels.any(other => other.threshold == label.threshold) { fail Clash.threshold }
  @labels.insert(@labels.partition_point(other => other.threshold > label.threshold), label)
}

pub fn Grades.highest_met(self, seen: Percent) -> Grade? {
  grade = @labels.partition_point(label => label.threshold > seen)
  if grade < @labels.size { grade } else { none }
}

// With no `start`, a label holds already. `end` is the first date without it, if there is one.
pub type Verdict = unearned | earned(start: time.Date?, end: time.Date?)

pub fn Verdict.ends_on(self, date: time.Date) -> Bool { self is :earned(_, end) and end == date }

// If the landmark isn't finished, its label is judged on its `due` date.
pub fn Label.verdict(self, seen: Course, due: time.Date?) -> Verdict {
  claim (result is not :unearned)
    == (@is_deserved(seen.visible, seen.points) and every fall in seen.falls {
      if due is some(date) and fall.date <= date { @is_deserved(fall.visible, seen.points) }
    })

  claim if seen.visible == 0 { result is :unearned }
  claim if result is :earned(start, _) { start == due }
  claim if result is :earned(some(start), some(end)) { start < end }

  // No resident is promised a view for longer than it lasts, or told that it ends when it doesn't.
  claim if result is :earned(_, none) {
    every fall in seen.falls { @is_deserved(fall.visible, seen.points) }
  }

  claim if result is :earned(_, some(end)) {
    every fall in seen.falls { fall.date >= end or @is_deserved(fall.visible, seen.points) }
  }

  claim if result is :earned(_, some(end)) {
    any fall in seen.falls {
      fall.date == end and not @is_deserved(fall.visible, seen.points)
    }
  }

  if share(seen.visible, seen.points) < @threshold { return :unearned }
  for fall in seen.falls {
    if share(fall.visible, seen.points) >= @threshold { continue }
    if due is some(date) and fall.date <= date { return :unearned }
    return :earned(due, fall.date)
  }

  :earned(due, none)
}

pub spec fn Verdict.covers(self, date: time.Date) -> Bool {
  self is :earned(start, end)
    and not (start is some(first) and date < first)
    and not (end is some(last) and date >= last)
}

// What a run on `today` has found, when it comes to judge a label.
pub spec data Run { setting: Setting, today: time.Date, seen: View, due: time.Date? }

// The run's counts and due date are true, and `course` has those counts.
pub spec fn Run.is_true(self, course: Course) -> Bool {
  @setting.has_counts(@seen, @today)
    and rules.is_due(@setting.target.name, @setting.blocks, @today, @due)
    and course.points == @seen.points
    and course.visible == @seen.visible
    and course.falls.size == @seen.losses.size
    and every i in 0..@seen.losses.size {
      course.falls[i].date == @seen.losses[i].date
        and course.falls[i].visible == @seen.losses[i].visible
    }
}

// Given true counts, a label is promised for just the dates on which its landmark is finished and
// the view will deserve it, whether or not they're in the timeline. That doesn't depend on `today`,
// so a run on any later date agrees.
pub proof fn a_label_lasts_as_long_as_its_view(run: Run, course: Course, date: time.Date) {
  require run.is_true(course), run.today <= date

  spec setting = run.setting
  spec label = setting.target.label
  claim label.verdict(course, run.due).covers(date)
    == (rules.is_finished(setting.target.name, setting.blocks, date)
      and label.is_deserved(setting.visible(date), setting.target.points.size))

  rules.more_obstacles_hide_more(setting, run.today, setting, date)
  prove every fall in course.falls {
    if fall.date <= date { setting.visible(date) <= fall.visible }
  } by {
    rules.more_obstacles_hide_more(setting, fall.date, setting, date)
  }
}

// No date gains a label, so none starts sooner or ends later. The buildings that are added may be
// parts of the landmark.
pub proof fn adding_buildings_never_extends_a_label(
  fewer: Run,
  before: Course,
  more: Run,
  after: Course,
  date: time.Date,
) {
  require fewer.is_true(before), more.is_true(after), fewer.today <= date, more.today <= date
  require fewer.setting.windows == more.setting.windows, fewer.setting.target == more.setting.target
  require every block in fewer.setting.blocks { more.setting.blocks.has(block) }

  spec label = fewer.setting.target.label
  claim if label.verdict(after, more.due).covers(date) {
    label.verdict(before, fewer.due).covers(date)
  }

  a_label_lasts_as_long_as_its_view(fewer, before, date)
  a_label_lasts_as_long_as_its_view(more, after, date)
  rules.more_obstacles_hide_more(fewer.setting, date, more.setting, date)
}
