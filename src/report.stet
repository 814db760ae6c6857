// Words the answers. Each run of apartments is worded by itself, so that all cores can take part.
import time
import ./findings { Blame, Catalog, Findings, Sight }
import ./labels { Change, Grade, Grades, Percent, Verdict, count_before, share }
import ./notes { Drop, Hider, Note, Notes }
import ./site { Months, Target }

pub fn heading(today: time.Date, early: Months) -> Text {
  if early == 0 { return "Views on {today}\n" }
  "Views on {today}, with construction {early.with_noun("month")} early\n"
}

// What all parts of a report draw on.
pub type Report {
  targets: [Target],
  catalog: read Catalog,
  dues: List<time.Date?>,  // for each target
  percents: List<Text>,    // for each share in thousandths
  dates: List<Text>,       // for each day
}
  claim @dues.size == @targets.size
  claim every i in 0..@dues.size { @dues[i] == @catalog.dues.get(@targets[i].name) }
  claim @dates.size == @catalog.dates.size
  claim every day in 0..@dates.size {
    @catalog.dates.get(day) is some(date) and @dates[day] == date_text(date)
  }

fn date_text(date: time.Date) -> Text { "{date}" }

pub fn Report.new(targets: [Target], catalog: read Catalog) -> Report {
  dues = targets.map(target => catalog.dues.get(target.name))
  percents = List.filled_by(1001, thousandths => "{share(thousandths, 1000)}%")
  dates = catalog.dates.map(date => date_text(date))
  Report { targets, catalog, dues, percents, dates }
}

// The text about a run of apartments, and what they add to the timeline.
pub type Section { pub readonly text: List<u8>, days: List<Notes>, scratch: Note = Note {} }

const usual_view_bytes = 200

pub fn Report.section(self, apartments: Size) -> Section {
  var section = Section { text: [], days: List.filled(@dates.size, Notes()) }
  section.text.reserve_exact(apartments * @targets.size * usual_view_bytes)
  section
}

// Describes an apartment, whose sights are at `at` in each target's findings.
pub fn Report.describe(
  self,
  edit section: Section,
  apartment: Size,
  name: [u8],
  found: [Findings],
  at: Size,
) {
  claim Report.add_label.calls.size == @targets.size and note_falls.calls.size == @targets.size

  // The timeline gets each view's own verdict.
  claim before note_falls(_, _, owner, number, findings, sight, verdict) {
    owner == apartment
      and number == note_falls.calls.size
      and found.get(number) == findings
      and findings.sights.get(at) == sight
      and @targets.get(number) is some(target)
      and verdict == target.grades.verdict(findings.course(sight), @catalog.dues.get(target.name))
  }

  // Each target's count is this apartment's own.
  claim before Report.add_count(_, _, target, due, seen, sight) {
    @targets.get(Report.add_count.calls.size) == target
      and due == @catalog.dues.get(target.name)
      and found.get(Report.add_count.calls.size) == seen
      and seen.sights.get(at) == sight
  }

  // Each count is followed by the verdict on that same view.
  claim before Report.add_label(_, _, grades, verdict) {
    last Report.add_count(_, _, target, due, seen, sight) returned _
      and grades == target.grades
      and verdict == grades.verdict(seen.course(sight), due)
  }

  section.text.push('\n')
  section.text.extend(name)
  section.text.push('\n')
  for number, target in @targets {
    sight = found[number].sights[at]
    verdict = target.grades.verdict(found[number].course(sight), @dues[number])
    @add_count(edit section.text, target, @dues[number], found[number], sight)
    @add_label(edit section.text, target.grades, verdict)
    @add_causes(edit section.text, found[number], sight)
    note_falls(
      edit section.days,
      edit section.scratch,
      apartment,
      number,
      found[number],
      sight,
      verdict,
    )
  }
}

fn thousandths(count: Int, points: Int) -> Int { share(count, points).units }

fn Report.add_count(
  self,
  edit out: List<u8>,
  target: Target,
  due: time.Date?,
  found: Findings,
  sight: Sight,
) {
  out.extend("  ")
  out.extend(target.name)
  if due is some(date) {
    @add_date(edit out, " (due ", date)
    out.push(')')
  }

  out.extend(": ")
  out.extend(@percents[thousandths(sight.visible, found.points)])
  out.extend(" visible (")
  out.extend_number(sight.visible, 10)
  out.extend(" of ")
  out.extend_number(found.points, 10)
  out.extend(" sight lines)")
}

fn Report.add_label(self, edit out: List<u8>, grades: Grades, verdict: Verdict) {
  claim if verdict.first is none { out == old out + ", no label\n".bytes }
  claim if verdict.first is not none {
    out
      == old out
        + named(", labeled ", grades, verdict.first)
        + dated(" from ", verdict.start)
        + verdict.changes.flat_map(change => change_words(grades, change))
        + "\n".bytes
  }

  first = verdict.first else {
    out.extend(", no label\n")
    return
  }

  add_grade(edit out, ", labeled ", grades, first)
  if verdict.start is some(date) { @add_date(edit out, " from ", date) }
  for change in verdict.changes {
    @add_date(edit out, " until ", change.date)
    if change.next is some(next) { add_grade(edit out, ", then ", grades, next) }
  }

  out.extend("\n")
}

spec fn change_words(grades: Grades, change: Change) -> [u8] {
  dated(" until ", change.date) + named(", then ", grades, change.next)
}

spec fn named(words: Str, grades: Grades, grade: Grade?) -> [u8] {
  at = grade else return []
  label = grades.labels.get(at) else return []
  words.bytes + "\"".bytes + label.text.bytes + "\"".bytes
}

inline fn add_grade(edit out: List<u8>, words: Str, grades: Grades, grade: Grade) {
  claim grade < grades.labels.size and out == old out + named(words, grades, grade)

  out.extend(words)
  out.push('"')
  out.extend(grades.labels[grade].text)
  out.push('"')
}

spec fn dated(words: Str, when: time.Date?) -> [u8] {
  if when is some(date) { words.bytes + date_text(date).bytes } else { [] }
}

fn Report.add_date(self, edit out: List<u8>, words: Str, date: time.Date) {
  claim out == old out + dated(words, date)

  out.extend(words)
  out.extend(@dates[@catalog.day(date) else panic("a line's dates are in the catalog")])
}

fn Report.add_causes(self, edit out: List<u8>, found: Findings, sight: Sight) {
  if sight.facing < found.points {
    out.extend("    behind the wall: ")
    out.extend(@percents[thousandths(found.points - sight.facing, found.points)])
    out.push('\n')
  }

  if sight.blame.count > 0 {
    out.extend("    hidden by ")
    for i, culprit in found.named(sight.blame) {
      @add_culprit(edit out, i, culprit.building, thousandths(culprit.hidden, found.points))
    }

    add_unnamed(edit out, sight.blame.count - found.named(sight.blame).size)
    out.push('\n')
  }
}

fn Report.add_culprit(self, edit out: List<u8>, place: Int, building: Int, hidden: Int) {
  if place > 0 { out.extend(", ") }
  out.extend(@catalog.buildings[building])
  out.extend(" (")
  out.extend(@percents[hidden])
  out.push(')')
}

fn add_unnamed(edit out: List<u8>, count: Int) {
  if count == 0 { return }
  out.extend(" and ")
  out.extend_number(count, 10)
  out.extend(" more")
}

fn note_falls(
  edit days: [Notes],
  edit note: Note,
  apartment: Size,
  target: Size,
  found: Findings,
  sight: Sight,
  verdict: Verdict,
) {
  require sight.first_fall <= sight.end_fall

  // Each fall is noted in turn, and says that a label ends just if it's on one of the line's
  // "until" dates.
  claim before Notes.push(_, noted) {
    noted.drop.apartment == apartment
      and noted.drop.target == target
      and found.falls.get(sight.first_fall + Notes.push.calls.size) is some(fall)
      and noted.drop.before == thousandths(
        count_before(
          sight.visible,
          found.falls[sight.first_fall..sight.end_fall],
          Notes.push.calls.size,
        ),
        found.points,
      )
      and noted.drop.after == thousandths(fall.visible, found.points)
      and noted.drop.ends_label == (any change in verdict.changes { change.date == fall.date })
  }

  claim Notes.push.calls.size == sight.end_fall - sight.first_fall

  var before = thousandths(sight.visible, found.points)
  for fall in found.falls[sight.first_fall..sight.end_fall] {
    after = thousandths(fall.visible, found.points)
    name_hiders(edit note, found, fall.blame)
    note.drop = Drop { apartment, target, before, after, ends_label: verdict.ends_on(fall.date) }
    days[fall.day].push(note)
    before = after
  }
}

inline fn name_hiders(edit note: Note, found: Findings, blame: Blame) {
  note.named.clear()
  for culprit in found.named(blame) {
    note.named.push(Hider {
      building: culprit.building,
      hidden: thousandths(culprit.hidden, found.points),
    })
  }

  note.unnamed = blame.count - note.named.size
}

// Some of a day's notes.
pub type Page { day: Size, is_first: Bool, notes: Notes }

// A page of this size becomes about 50 KB of text.
const page_bytes = 4 * 1024

pub type Timeline { days: List<List<Page>> }

pub fn Report.timeline(self) -> Timeline { Timeline { days: @dates.map(_ => List<Page>()) } }

// Sections have to be added in order.
pub fn Timeline.add(edit self, section: Section) {
  for day, more in section.days { add_notes(edit @days[day], day, more) }
}

fn add_notes(edit pages: List<Page>, day: Size, more: Notes) {
  claim pages.flat_map(page => page.notes.entries)
    == (old pages).flat_map(page => page.notes.entries) + more.entries

  if more.byte_count() == 0 { return }

  if pages.is_empty() or pages[pages.size - 1].notes.byte_count() + more.byte_count() > page_bytes {
    var page = Page { day, is_first: pages.is_empty(), notes: Notes() }
    page.notes.reserve(page_bytes)
    pages.push(page)
  }

  pages[pages.size - 1].notes.extend(more)
}

pub fn Timeline.heading(self) -> Str {
  is_empty = @days.all(pages => pages.is_empty())
  if is_empty { "\nNo view will be lost.\n" } else { "\nViews that will be lost\n" }
}

pub fn Timeline.into_pages(take self) -> List<Page> {
  var all = List<Page>()
  for pages in take @days { all.append(pages) }
  all
}

pub fn Report.page_text(self, page: Page, add_name: fn(edit List<u8>, Size)) -> List<u8> {
  // Each note is worded once, and in order.
  claim Report.add_fall.calls.size == page.notes.entries.size
  claim before Report.add_fall(_, _, note) {
    page.notes.entries.get(Report.add_fall.calls.size) is some(entry) and entry.note == note
  }

  claim Report.end_fall.calls.size == page.notes.entries.size
  claim before Report.end_fall(_, _, drop) {
    last Report.add_fall(_, _, note) returned _ and drop == note.drop
  }

  var out = List<u8>(), reader = page.notes.reader()
  out.reserve(14 * page.notes.byte_count())
  if page.is_first { out.extend("\n{@dates[page.day]}\n") }
  while reader.advance() {
    invariant reader.entries == page.notes.entries and reader.count == Report.add_fall.calls.size
    invariant reader.count == Report.end_fall.calls.size

    out.extend("  ")
    add_name(edit out, reader.note.drop.apartment)
    @add_fall(edit out, reader.note)
    @end_fall(edit out, reader.note.drop)
  }

  out
}

fn Report.add_fall(self, edit out: List<u8>, note: Note) {
  out.extend(": ")
  out.extend(@targets[note.drop.target].name)
  out.extend(" falls from ")
  out.extend(@percents[note.drop.before])
  out.extend(" to ")
  out.extend(@percents[note.drop.after])
  out.extend(", hidden by ")
  for i, hider in note.named { @add_culprit(edit out, i, hider.building, hider.hidden) }
  add_unnamed(edit out, note.unnamed)
}

// A share is rounded down to a threshold's precision, so it's enough to find the grade.
fn Report.end_fall(self, edit out: List<u8>, drop: Drop) {
  claim if not drop.ends_label { out == old out + "\n".bytes }
  claim if drop.ends_label {
    @targets.get(drop.target) is some(target)
      and out == old out + loss_words(target.grades, drop) + "\n".bytes
  }

  if drop.ends_label {
    grades = @targets[drop.target].grades
    held = grades.highest_met(Percent.units(drop.before)) else panic("a label that ends was held")
    if grades.highest_met(Percent.units(drop.after)) is some(next) {
      add_grade(edit out, ", and drops from ", grades, held)
      add_grade(edit out, " to ", grades, next)
    } else {
      add_grade(edit out, ", and loses ", grades, held)
    }
  }

  out.extend("\n")
}

spec fn loss_words(grades: Grades, drop: Drop) -> [u8] {
  held = grades.highest_met(Percent.units(drop.before))
  next = grades.highest_met(Percent.units(drop.after))
  if next is none { return named(", and loses ", grades, held) }
  named(", and drops from ", grades, held) + named(" to ", grades, next)
}
