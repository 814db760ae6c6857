import sim
import tasks
import ./crosscheck { add_view }
import ./labels { Label }
import ./plain
import ./samples { grades_of, new_year, shore }
import ./scenes { Maker }
import ./wording

test "a report in sections reads as the plain wording does" (seed: u32) {
  var maker = Maker(seed)
  scene = maker.scene(maker.pick([1, 7]), 10)
  (today, names) = (new_year(2027), maker.pick([1, 2, 9]))
  grades = grades_of([
    Label { text: "A long label that takes more than thirty-two bytes", threshold: 30 },
    Label { text: "Glimpse", threshold: 0.1 },
    Label { text: "Full", threshold: 85.7 },
  ])
  targets: List<Target> = [scene.target, Target { ..scene.target, name: "A", grades }]
  dues = targets.map(target => plain.due_date(target, scene.blocks, today))
  catalog = Catalog(scene.blocks, today)
  report = Report(targets, catalog)
  var text = List<u8>(), timeline = report.timeline()
  var expected = List<u8>(), plain_timeline = wording.Timeline()
  for first in [0, 100_000] {
    var section = report.section(3), found = targets.map(t => Findings { points: t.points.size })
    for at in 0..3 {
      (window, apartment) = (maker.window(), first + 70 * at)
      views = targets.map(target => plain.survey([window], target, scene.blocks, today))
      expected.extend(wording.apartment_text("Flat {apartment}", targets, dues, views, names))
      for i, target in targets {
        add_view(edit found[i], views[i], catalog, names)
        plain_timeline.add("Flat {apartment}", target, dues[i], views[i], names)
      }

      report.describe(edit section, apartment, "Flat {apartment}", found, at)
    }

    text.extend(section.text)
    timeline.add(section)
  }

  plain_timeline.print(piece => expected.extend(piece))
  text.extend(timeline.heading())
  for page in timeline.into_pages() {
    text.extend(report.page_text(page, (edit out, number) => out.extend("Flat {number}")))
  }

  expect text.utf8() == expected.utf8()
}

fn describe_counts(facing: Size, visible: Size) {
  (targets, catalog) = ([shore()], Catalog([], new_year(2027)))
  blame = Blame { first: 0, end: 0, count: 0 }
  sight = Sight { facing, visible, blame, first_fall: 0, end_fall: 0 }
  report = Report(targets, catalog)
  var section = report.section(1)
  report.describe(edit section, 0, "Flat", [Findings { points: 10, sights: [sight] }], 0)
}

test "counts that can't be true stop the run before they're worded" {
  describe_counts(7, 7)
  (facing, visible) = each((7, 8), (11, 11), (8, 7))
  sim.allow_panics(1)
  expect tasks.isolated(() => describe_counts(facing, visible)) fails tasks.StopReport { .. }
}
