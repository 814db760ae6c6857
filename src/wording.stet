// The plain wording of a report, straight from its views. It's what `--plain` prints, and is kept
// apart from report.stet so that each checks the other.
import time
import ./findings { NameCount }
import ./labels { Verdict, share }
import ./site { Target }
import ./view { Obstruction, View }

fn verdict_on(target: Target, due: time.Date?, seen: View) -> Verdict {
  needed = target.label.threshold.units * seen.points
  by_then = seen.losses.last_where(loss => due is some(date) and loss.date <= date)
  if (by_then?.visible else seen.visible) * 1000 < needed { return :unearned }
  :earned(due, seen.losses.first_where(loss => loss.visible * 1000 < needed)?.date)
}

// Describes an apartment's view of each target.
pub fn apartment_text(
  apartment: Str,
  targets: [Target],
  dues: [time.Date?],
  views: [View],
  names: NameCount,
) -> Text {
  require dues.size == targets.size, views.size == targets.size

  var out = "\n{apartment}\n"
  for i, target in targets { add_view(edit out, target, dues[i], views[i], names) }
  out
}

fn add_view(edit out: Text, target: Target, due: time.Date?, seen: View, names: NameCount) {
  out.add("  {target.name}")
  if due is some(date) { out.add(" (due {date})") }
  out.add(": {share(seen.visible, seen.points)}% visible")
  out.add(" ({seen.visible} of {seen.points} sight lines)")
  match verdict_on(target, due, seen) {
    :unearned => out.add(", no label")
    :earned(start, end) => {
      out.add(", labeled \"{target.label.text}\"")
      if start is some(date) { out.add(" from {date}") }
      if end is some(date) { out.add(" until {date}") }
    }
  }

  out.add("\n")
  if seen.facing < seen.points {
    out.add("    behind the wall: {share(seen.points - seen.facing, seen.points)}%\n")
  }

  if not seen.obstructions.is_empty() {
    out.add("    hidden by ")
    add_obstructions(edit out, seen.obstructions, seen.points, names)
    out.add("\n")
  }
}

fn add_obstructions(edit out: Text, obstructions: [Obstruction], points: Int, names: NameCount) {
  for i, obstruction in obstructions.first_items(names) {
    if i > 0 { out.add(", ") }
    out.add("{obstruction.building} ({share(obstruction.hidden, points)}%)")
  }

  if obstructions.size > names { out.add(" and {obstructions.size - names} more") }
}

// The lines about what's lost on each date.
pub type Timeline { lines: Map<time.Date, Text> }

pub fn Timeline.new() -> Timeline { Timeline { lines: Map() } }

pub fn Timeline.add(
  edit self,
  apartment: Str,
  target: Target,
  due: time.Date?,
  seen: View,
  names: NameCount,
) {
  verdict = verdict_on(target, due, seen)
  var before = seen.visible
  for loss in seen.losses {
    edit out = @lines.get_or_insert(loss.date, "")
    out.add("  {apartment}: {target.name} falls from {share(before, seen.points)}%")
    out.add(" to {share(loss.visible, seen.points)}%, hidden by ")
    add_obstructions(edit out, loss.obstructions, seen.points, names)
    if verdict.ends_on(loss.date) { out.add(", and loses \"{target.label.text}\"") }
    out.add("\n")
    before = loss.visible
  }
}

pub fn Timeline.print<E>(self, print: fn([u8]) fails E) {
  print(if @lines.is_empty() { "\nNo view will be lost.\n" } else { "\nViews that will be lost\n" })
  for date in @lines.keys().sorted() {
    print("\n{date}\n")
    print(@lines.get(date) else panic("it's one of the keys"))
  }
}
