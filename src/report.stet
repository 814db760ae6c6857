// Words the answers. Each run of apartments is worded by itself, so that all cores can take part.
import leb128
import time
import ./findings { Catalog, Culprit, Findings, NameCount, Sight }
import ./labels { Verdict, share }
import ./site { Target }

pub fn heading(today: time.Date) -> Text { "Views on {today}\n" }

// What all parts of a report draw on.
pub type Report {
  targets: [Target],
  catalog: read Catalog,
  names: NameCount,
  percents: List<Text>,  // for each share in thousandths
  dates: List<Text>,     // for each day
}

pub fn Report.new(targets: [Target], catalog: read Catalog, names: NameCount) -> Report {
  percents = List.filled_by(1001, thousandths => "{share(thousandths, 1000)}%")
  dates = catalog.dates.map(date => "{date}")
  Report { targets, catalog, names, percents, dates }
}

// The text about a run of apartments, and what they add to the timeline.
pub type Section { pub readonly text: List<u8>, notes: List<Notes> }

const usual_view_bytes = 200

pub fn Report.section(self, apartments: Size) -> Section {
  var section = Section { text: [], notes: List.filled(@dates.size, Notes {}) }
  section.text.reserve_exact(apartments * @targets.size * usual_view_bytes)
  section
}

// Describes an apartment, whose sights are at `at` in each target's findings.
pub fn Report.describe(
  self,
  edit section: Section,
  apartment: Size,
  name: [u8],
  found: [Findings],
  at: Size,
) {
  section.text.push('\n')
  section.text.extend(name)
  section.text.push('\n')
  for number, target in @targets {
    sight = found[number].sights[at]
    verdict = target.label.verdict(found[number].course(sight))
    @add_view(edit section.text, target, found[number], sight, verdict)
    note_falls(edit section.notes, apartment, number, found[number], sight, verdict)
  }
}

fn thousandths(count: Int, points: Int) -> Int { share(count, points).units }

fn Report.add_view(
  self,
  edit out: List<u8>,
  target: Target,
  found: Findings,
  sight: Sight,
  verdict: Verdict,
) {
  out.extend("  ")
  out.extend(target.name)
  out.extend(": ")
  out.extend(@percents[thousandths(sight.visible, found.points)])
  out.extend(" visible (")
  out.extend_number(sight.visible, 10)
  out.extend(" of ")
  out.extend_number(found.points, 10)
  if verdict is :unearned {
    out.extend(" sight lines), no label\n")
  } else {
    out.extend(" sight lines), labeled \"")
    out.extend(target.label.text)
    out.push('"')
    if verdict is :until(date) {
      out.extend(" until ")
      out.extend(@dates[@catalog.day(date) else panic("a label ends on a completion date")])
    }

    out.push('\n')
  }

  if sight.facing < found.points {
    out.extend("    behind the wall: ")
    out.extend(@percents[thousandths(found.points - sight.facing, found.points)])
    out.push('\n')
  }

  if sight.blame.count > 0 {
    out.extend("    hidden by ")
    for i, culprit in found.named(sight.blame) {
      @add_culprit(edit out, i, culprit.building, thousandths(culprit.hidden, found.points))
    }

    @add_unnamed(edit out, sight.blame.count)
    out.push('\n')
  }
}

fn Report.add_culprit(self, edit out: List<u8>, place: Int, building: Int, hidden: Int) {
  if place > 0 { out.extend(", ") }
  out.extend(@catalog.buildings[building])
  out.extend(" (")
  out.extend(@percents[hidden])
  out.push(')')
}

fn Report.add_unnamed(self, edit out: List<u8>, count: Int) {
  if count <= @names { return }
  out.extend(" and ")
  out.extend_number(count - @names, 10)
  out.extend(" more")
}

// The timeline has to wait for the last apartment, so until then its lines are kept as numbers, in
// about a twelfth of the room. These are one day's.
type Notes { bytes: List<u8> = [], last_apartment: Size? = none }

inline fn Notes.put(edit self, number: Int) { leb128.put(edit @bytes, u64(number)) }

inline fn next_number(bytes: [u8], edit at: Int) -> Int {
  Int(leb128.read(bytes, edit at) else panic("a page has whole notes"))
}

fn note_falls(
  edit days: [Notes],
  apartment: Size,
  target: Size,
  found: Findings,
  sight: Sight,
  verdict: Verdict,
) {
  var before = thousandths(sight.visible, found.points)
  for fall in found.falls[sight.first_fall..sight.end_fall] {
    edit notes = days[fall.day]
    after = thousandths(fall.visible, found.points)

    // An odd number is a step from the last apartment. The first isn't, so notes can be joined.
    notes.put(notes.last_apartment.map(last => 2 * (apartment - last) + 1) else (2 * apartment))
    notes.last_apartment = apartment

    // Usually one building hides all that's lost, and only its number has to be kept.
    culprits = found.named(fall.blame)
    is_simple =
      fall.blame.count == 1 and thousandths(culprits[0].hidden, found.points) == before - after
    notes.put(4 * target + 2 * Int(is_simple) + Int(verdict == :until(fall.date)))
    notes.put(after)
    notes.put(before - after)
    if not is_simple { notes.put(fall.blame.count) }
    for culprit in culprits {
      notes.put(culprit.building)
      if not is_simple { notes.put(thousandths(culprit.hidden, found.points)) }
    }

    before = after
  }
}

// Some of a day's notes.
pub type Page { day: Size, is_first: Bool, bytes: List<u8> }

// A page of this size becomes about 50 KB of text.
const page_bytes = 4 * 1024

pub type Timeline { days: List<List<Page>> }

pub fn Report.timeline(self) -> Timeline { Timeline { days: @dates.map(_ => List<Page>()) } }

// Sections have to be added in order.
pub fn Timeline.add(edit self, section: Section) {
  for day, notes in section.notes {
    if notes.bytes.is_empty() { continue }

    edit pages = @days[day]
    if edit pages.last() is some(page) and page.bytes.size + notes.bytes.size <= page_bytes {
      page.bytes.extend(notes.bytes)
    } else {
      var page = Page { day, is_first: pages.is_empty(), bytes: [] }
      page.bytes.reserve_exact(page_bytes)
      page.bytes.extend(notes.bytes)
      pages.push(page)
    }
  }
}

pub fn Timeline.heading(self) -> Str {
  is_empty = @days.all(pages => pages.is_empty())
  if is_empty { "\nNo view will be lost.\n" } else { "\nViews that will be lost\n" }
}

pub fn Timeline.into_pages(take self) -> List<Page> {
  var all = List<Page>()
  for pages in take @days { all.append(pages) }
  all
}

pub fn Report.page_text(self, page: Page, add_name: fn(edit List<u8>, Size)) -> List<u8> {
  var out = List<u8>(), at = 0, apartment = 0
  out.reserve(14 * page.bytes.size)
  if page.is_first { out.extend("\n{@dates[page.day]}\n") }
  while at < page.bytes.size {
    step = next_number(page.bytes, edit at)
    apartment = (step >> 1) + (step & 1) * apartment
    subject = next_number(page.bytes, edit at)
    (target, is_simple, ends_label) =
      (@targets[subject >> 2], (subject & 2) != 0, (subject & 1) != 0)
    after = next_number(page.bytes, edit at)
    before = after + next_number(page.bytes, edit at)
    out.extend("  ")
    add_name(edit out, apartment)
    out.extend(": ")
    out.extend(target.name)
    out.extend(" falls from ")
    out.extend(@percents[before])
    out.extend(" to ")
    out.extend(@percents[after])
    out.extend(", hidden by ")

    count = if is_simple { 1 } else { next_number(page.bytes, edit at) }
    for i in 0..min(count, @names) {
      building = next_number(page.bytes, edit at)
      hidden = if is_simple { before - after } else { next_number(page.bytes, edit at) }
      @add_culprit(edit out, i, building, hidden)
    }

    @add_unnamed(edit out, count)
    if ends_label {
      out.extend(", and loses \"")
      out.extend(target.label.text)
      out.push('"')
    }

    out.push('\n')
  }

  out
}
