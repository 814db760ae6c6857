// Words the answers.
import time
import ./labels { share }
import ./site { Target }
import ./view { Obstruction, View }

pub fn heading(today: time.Date) -> Text { "Views on {today}\n" }

// Describes an apartment's view of each target.
pub fn apartment_text(apartment: Str, targets: [Target], views: [View]) -> Text {
  require views.size == targets.size

  var out = "\n{apartment}\n"
  for i, target in targets { add_view(edit out, target, views[i]) }
  out
}

fn add_view(edit out: Text, target: Target, seen: View) {
  out.add("  {target.name}: {share(seen.visible, seen.points)}% visible")
  out.add(" ({seen.visible} of {seen.points} sight lines)")
  match target.label.verdict(seen) {
    :unearned => out.add(", no label\n")
    :until(date) => out.add(", labeled \"{target.label.text}\" until {date}\n")
    :lasting => out.add(", labeled \"{target.label.text}\"\n")
  }

  if seen.facing < seen.points {
    out.add("    behind the wall: {share(seen.points - seen.facing, seen.points)}%\n")
  }

  if not seen.obstructions.is_empty() {
    out.add("    hidden by ")
    add_obstructions(edit out, seen.obstructions, seen.points)
    out.add("\n")
  }
}

fn add_obstructions(edit out: Text, obstructions: [Obstruction], points: Int) {
  for i, obstruction in obstructions {
    if i > 0 { out.add(", ") }
    out.add("{obstruction.building} ({share(obstruction.hidden, points)}%)")
  }
}
