// The plain wording of a report, straight from its views. It's what `--plain` prints, and is kept
// apart from report.stet so that each checks the other.
import time
import ./findings { NameCount }
import ./labels { Label, share }
import ./site { Months, Target }
import ./view { Loss, Obstruction, View }

pub fn heading(today: time.Date, early: Months) -> Text {
  match early {
    0 => "Views on {today}\n"
    1 => "Views on {today}, with construction 1 month early\n"
    else => "Views on {today}, with construction {early} months early\n"
  }
}

// The label with the highest threshold that a count meets.
fn label_for(target: Target, visible: Int, points: Int) -> Label? {
  met = target.grades.labels.filter(label => visible * 1000 >= label.threshold.units * points)
  met.max_by(label => label.threshold)
}

// The label that's held until a loss, and not after it.
fn label_ended(target: Target, due: time.Date?, seen: View, loss: Loss) -> Label? {
  if due is some(date) and loss.date <= date { return none }
  before = seen.losses.last_where(earlier => earlier.date < loss.date)?.visible else seen.visible
  held = label_for(target, before, seen.points)
  if held == label_for(target, loss.visible, seen.points) { none } else { held }
}

// Describes an apartment's view of each target.
pub fn apartment_text(
  apartment: Str,
  targets: [Target],
  dues: [time.Date?],
  views: [View],
  names: NameCount,
) -> Text {
  require dues.size == targets.size, views.size == targets.size

  var out = "\n{apartment}\n"
  for i, target in targets { add_view(edit out, target, dues[i], views[i], names) }
  out
}

fn add_view(edit out: Text, target: Target, due: time.Date?, seen: View, names: NameCount) {
  out.add("  {target.name}")
  if due is some(date) { out.add(" (due {date})") }
  out.add(": {share(seen.visible, seen.points)}% visible")
  out.add(" ({seen.visible} of {seen.points} sight lines)")
  add_labels(edit out, target, due, seen)
  out.add("\n")
  if seen.facing < seen.points {
    out.add("    behind the wall: {share(seen.points - seen.facing, seen.points)}%\n")
  }

  if not seen.obstructions.is_empty() {
    out.add("    hidden by ")
    add_obstructions(edit out, seen.obstructions, seen.points, names)
    out.add("\n")
  }
}

fn add_labels(edit out: Text, target: Target, due: time.Date?, seen: View) {
  by_then = seen.losses.last_where(loss => due is some(date) and loss.date <= date)
  first = label_for(target, by_then?.visible else seen.visible, seen.points) else {
    out.add(", no label")
    return
  }

  out.add(", labeled \"{first.text}\"")
  if due is some(date) { out.add(" from {date}") }
  for loss in seen.losses {
    if label_ended(target, due, seen, loss) is none { continue }
    out.add(" until {loss.date}")
    if label_for(target, loss.visible, seen.points) is some(next) {
      out.add(", then \"{next.text}\"")
    }
  }
}

fn add_obstructions(edit out: Text, obstructions: [Obstruction], points: Int, names: NameCount) {
  for i, obstruction in obstructions.first_items(names) {
    if i > 0 { out.add(", ") }
    out.add("{obstruction.building} ({share(obstruction.hidden, points)}%)")
  }

  if obstructions.size > names { out.add(" and {obstructions.size - names} more") }
}

// The lines about what's lost on each date.
pub type Timeline { lines: Map<time.Date, Text> }

pub fn Timeline.new() -> Timeline { Timeline { lines: Map() } }

pub fn Timeline.add(
  edit self,
  apartment: Str,
  target: Target,
  due: time.Date?,
  seen: View,
  names: NameCount,
) {
  var before = seen.visible
  for loss in seen.losses {
    edit out = @lines.get_or_insert(loss.date, "")
    out.add("  {apartment}: {target.name} falls from {share(before, seen.points)}%")
    out.add(" to {share(loss.visible, seen.points)}%, hidden by ")
    add_obstructions(edit out, loss.obstructions, seen.points, names)
    if label_ended(target, due, seen, loss) is some(held) {
      out.add(match label_for(target, loss.visible, seen.points) {
        some(next) => ", and drops from \"{held.text}\" to \"{next.text}\""
        none => ", and loses \"{held.text}\""
      })
    }

    out.add("\n")
    before = loss.visible
  }
}

pub fn Timeline.print<E>(self, print: fn([u8]) fails E) {
  print(if @lines.is_empty() { "\nNo view will be lost.\n" } else { "\nViews that will be lost\n" })
  for date in @lines.keys().sorted() {
    print("\n{date}\n")
    print(@lines.get(date) else panic("it's one of the keys"))
  }
}
