// Puts each target together from its rows and its grades, and refuses those that disagree.
import ./geometry { Cuboid }
import ./labels { Grades, Label }
import ./parts { PointCount, default_count, points_of }
import ./site { Target }

pub data BadTarget { name: Text, problem: Text }

BadTarget is Shown {
  fn text(self) -> Text { "the target \"{@name}\" {@problem}" }
}

// Each of the target's rows gives one part and one label. `asked` is the value of `--points`.
pub fn target_of(
  name: Str,
  take parts: List<Cuboid>,
  labels: [Label],
  asked: PointCount?,
) -> Target {
  label = labels[0]
  if labels.any(other => other.text != label.text) {
    fail BadTarget { name, problem: "has rows with different labels" }
  }

  if labels.any(other => other.threshold != label.threshold) {
    fail BadTarget { name, problem: "has rows with different thresholds" }
  }

  count = asked else default_count(parts.size)
  if count < parts.size {
    fail BadTarget { name, problem: "has {parts.size} parts, so --points must be at least that" }
  }

  Target { name, points: points_of(parts, count), parts, grades: Grades(label) }
}

pub fn add_grades(edit targets: [Target], grades: [(Text, Label)]) {
  var places = Map<Text, Size>()
  for at, target in targets { places[target.name] = at }
  for (name, label) in grades {
    at = places.get(name) else fail BadTarget { name, problem: "isn't in the targets file" }
    targets[at].grades.add(label) catch clash {
      both = match clash {
        :label => "the label \"{label.text}\""
        :threshold => "the threshold {label.threshold}"
      }

      fail BadTarget { name, problem: "has two grades with {both}" }
    }
  }
}
