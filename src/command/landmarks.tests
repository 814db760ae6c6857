// Targets that are buildings too: first when they're due, and then which rows may have their names.
import system
import time
import unicode
import server/scenarios { CommandResult, run_command, write_file }
import /src/main { example_targets, with_example, with_no_files }
import /src/samples { new_year }
import /src/scenes { Maker }
import ./helpers/files { far_tower, mall, sea, spaces, strip_of_sea, write_grades, write_rows }
import ./helpers/forts { is_finished, write_landmarks }
import ./helpers/printed { falls_in, refusal, view_in }

const creek_tower = "Creek Tower,0,900,50,50,0,0,600,Tower view,50"

const invisible_marks =
  "\u{ad}\u{34f}\u{61c}\u{200b}\u{200c}\u{200d}\u{200e}\u{200f}\u{2060}\u{fe0f}\u{feff}"

// Each is a different name, though some are close.
const landmark_names: List<Text> = [
  "fort",
  "fort2",
  "for-t",
  "forté",
  "forte\u{301}",
  "großer",
  "форт",
  "φάρος",
  "برج",
]

// The tower has three rows. One neighbor is finished on the day that it is, and one the day after.
fn write_creek() {
  write_rows(["West 5,-400,0,20,0", "Mid 5,0,0,20,0", "East 5,400,0,20,0"], creek_tower, [
    "Creek Tower,0,900,50,50,0,30,600,2033-06-30",
    "Creek Tower,0,900,50,50,0,0,30,2026-05-01",
    "Creek Tower,0,860,50,30,0,0,10,2030-01-31",
    "Coral Heights,0,100,60,40,0,0,200,2033-06-30",
    "Falcon Gate,355,100,60,40,0,0,200,2033-07-01",
  ])
}

// Spells a name, which is in lower case, with any capitals, and any spaces or marks in it.
fn respelled(name: Str, edit maker: Maker) -> Text {
  (marks, gaps) = (invisible_marks.char_list(), spaces.replace("\t", "").char_list())
  var spelled = "", letters = name.char_list()
  for at, letter in letters {
    if maker.below(12) == 0 { spelled.push_char(marks[maker.below(marks.size)]) }
    if at > 0 and maker.below(12) == 0 { spelled.push_char(gaps[maker.below(gaps.size)]) }
    spelled.add(if maker.below(8) == 0 { unicode.upper("{letter}") } else { "{letter}" })
  }

  if maker.below(12) == 0 { spelled.push_char(marks[maker.below(marks.size)]) }
  spelled
}

fn slip_refusal(building: Str, target: Str) -> CommandResult {
  names = "the building \"{building}\" and the target \"{target}\""
  problem = "{names} differ only in letter case, spaces or invisible marks"
  refusal("b: {system.unquoted_line(problem)}, so spell them the same, or rename one")
}

fn far_row_refusal(building: Str, x: Str, y: Str) -> CommandResult {
  row = "the building \"{building}\" has a row at x = {x}, y = {y}"
  refusal("b: {row}, which isn't near the target with that name, so give that row another name")
}

// The second part is turned, so its outline reaches 500 m east and west, and 50 m north and south.
const two_piers =
  "Pier,0,2000,60,60,0,0,9,Pier view,50\nPier,3000,2000,100,1000,90,0,9,Pier view,50"

test "a landmark that isn't built yet is labeled from its due date" with scenarios {
  with_no_files(() => {
    write_rows(["402,0,0,20,0"], creek_tower, ["Creek Tower,0,900,50,50,0,0,600,2033-06-30"])
    expect run_command("w t b --on 2027-01-09 {each("", "--plain")}") == CommandResult {
      stdout: """
        Views on 2027-01-09

        402
          Creek Tower (due 2033-06-30): 100.0% visible (1000 of 1000 sight lines), labeled "Tower view" from 2033-06-30

        No view will be lost.

        """,
    }
  })
}

test "a label is judged on the day that its landmark's last row is due" with scenarios {
  with_no_files(() => {
    write_creek()
    expect run_command("w t b --on 2027-01-09 {each("", "--plain")}") == CommandResult {
      stdout: """
        Views on 2027-01-09

        West 5
          Creek Tower (due 2033-06-30): 100.0% visible (1000 of 1000 sight lines), labeled "Tower view" from 2033-06-30

        Mid 5
          Creek Tower (due 2033-06-30): 100.0% visible (1000 of 1000 sight lines), no label

        East 5
          Creek Tower (due 2033-06-30): 100.0% visible (1000 of 1000 sight lines), labeled "Tower view" from 2033-06-30 until 2033-07-01

        Views that will be lost

        2033-06-30
          Mid 5: Creek Tower falls from 100.0% to 0.0%, hidden by Coral Heights (100.0%)

        2033-07-01
          East 5: Creek Tower falls from 100.0% to 0.0%, hidden by Falcon Gate (100.0%), and loses "Tower view"

        """,
    }
  })
}

test "on its due date, a landmark is like any other target" with scenarios {
  with_no_files(() => {
    write_creek()
    expect run_command("w t b --on 2033-06-30 {each("", "--plain")}") == CommandResult {
      stdout: """
        Views on 2033-06-30

        West 5
          Creek Tower: 100.0% visible (1000 of 1000 sight lines), labeled "Tower view"

        Mid 5
          Creek Tower: 0.0% visible (0 of 1000 sight lines), no label
            hidden by Coral Heights (100.0%)

        East 5
          Creek Tower: 100.0% visible (1000 of 1000 sight lines), labeled "Tower view" until 2033-07-01

        Views that will be lost

        2033-07-01
          East 5: Creek Tower falls from 100.0% to 0.0%, hidden by Falcon Gate (100.0%), and loses "Tower view"

        """,
    }
  })
}

test "an unfinished landmark's first grade is judged on its due date" with scenarios {
  with_no_files(() => {
    write_rows(
      ["402,0,0,20,0", "403,400,0,20,0"],
      [
        "Creek Tower,0,900,80,80,0,0,200,Tower view,50",
        "Creek Tower,0,900,30,30,0,0,600,Tower view,50",
      ].join("\n"),
      [
        "Creek Tower,0,900,80,80,0,0,200,2031-06-30",
        "Creek Tower,0,900,30,30,0,200,600,2033-06-30",
        "Quay One,0,300,100,20,0,0,50,2033-06-30",
        "Quay Two,0,450,100,20,0,0,200,2035-12-31",
      ],
    )
    write_grades(["Creek Tower,Full tower view,95", "Creek Tower,Spire view,10"])
    command = "w t b --on 2027-01-09 --grades g {each("", "--plain")}"
    expect run_command(command) == CommandResult {
      stdout: """
        Views on 2027-01-09

        402
          Creek Tower (due 2033-06-30): 100.0% visible (825 of 825 sight lines), labeled "Tower view" from 2033-06-30 until 2035-12-31, then "Spire view"

        403
          Creek Tower (due 2033-06-30): 100.0% visible (825 of 825 sight lines), labeled "Full tower view" from 2033-06-30

        Views that will be lost

        2033-06-30
          402: Creek Tower falls from 100.0% to 67.8%, hidden by Quay One (32.1%)

        2035-12-31
          402: Creek Tower falls from 67.8% to 22.7%, hidden by Quay Two (45.0%), and drops from "Tower view" to "Spire view"

        """,
    }
  })
}

test "a landmark that rises early isn't labeled until it's finished" with scenarios {
  with_no_files(() => {
    write_creek()
    expect run_command("w t b --on 2033-01-09 --early 5 {each("", "--plain")}") == CommandResult {
      stdout: """
        Views on 2033-01-09, with construction 5 months early

        West 5
          Creek Tower (due 2033-06-30): 100.0% visible (1000 of 1000 sight lines), labeled "Tower view" from 2033-06-30

        Mid 5
          Creek Tower (due 2033-06-30): 100.0% visible (1000 of 1000 sight lines), no label

        East 5
          Creek Tower (due 2033-06-30): 100.0% visible (1000 of 1000 sight lines), no label

        Views that will be lost

        2033-01-30
          Mid 5: Creek Tower falls from 100.0% to 0.0%, hidden by Coral Heights (100.0%)

        2033-02-01
          East 5: Creek Tower falls from 100.0% to 0.0%, hidden by Falcon Gate (100.0%)

        """,
    }
  })
}

test "a landmark that has risen hides other targets, and is still due" with scenarios {
  with_no_files(() => {
    write_rows(["402,0,0,14,0"], "{strip_of_sea}\nWheel,20,100,56,2,0,0,200,Wheel view,50", [
      "Wheel,20,100,56,2,0,0,200,2027-09-30",
    ])
    command = "w t b --on 2027-01-08 --points 10 --early 12 {each("", "--plain")}"
    expect run_command(command) == CommandResult {
      stdout: """
        Views on 2027-01-08, with construction 12 months early

        402
          Sea: 40.0% visible (4 of 10 sight lines), no label
            hidden by Wheel (60.0%)
          Wheel (due 2027-09-30): 100.0% visible (10 of 10 sight lines), labeled "Wheel view" from 2027-09-30

        No view will be lost.

        """,
    }
  })
}

test "a label is promised just while its landmark stands in view" (seed: u32) with scenarios {
  with_no_files(() => {
    var maker = Maker(seed)
    threshold = maker.pick([30, 50, 70, 100])
    blocks = write_landmarks(edit maker, threshold)
    dates = List.filled_by(5, i => new_year(2026 + i))
    version = each("", "--plain")
    reports = dates.map(date => run_command("w t b --points 10 --on {date} {version}").stdout)
    for target in ["Fort", "Wheel"] {
      views = reports.map(report => view_in(report, target))
      is_built = dates.map(date => is_finished(target, blocks, date))
      is_true =
        List.filled_by(dates.size, at => is_built[at] and views[at].percent >= F64(threshold))

      // Each date's report has to promise just the dates from then on when the label is true.
      for now, seen in views {
        built = is_built.find(true) else panic("everything is finished by the last date")
        due = if built > now { " (due {dates[built]})" } else { "" }
        expect seen.subject == "{target}{due}"

        var promise = "no label", lost = List<time.Date>()
        if is_true[now..].find(true) is some(wait) {
          promise = "labeled \"{target} view\""
          if wait > 0 { promise.add(" from {dates[now + wait]}") }
          if is_true[now + wait..].find(false) is some(years) {
            end = now + wait + years
            expect not is_true[end..].has(true)
            promise.add(" until {dates[end]}")
            lost.push(dates[end])
          }
        }

        expect seen.promise == promise
        losses = falls_in(reports[now]).filter(fall => fall.ending == "loses \"{target} view\"")
        expect losses.map(fall => fall.date) == lost
      }
    }
  })
}

test "a landmark doesn't hide itself when a no-break space follows its name" with scenarios {
  with_example(() => {
    write_file("t", example_targets + "Pearl Tower\u{a0},120,250,45,45,40,0,210,Pearl view,50\n")
    report = run_command("w t b --points 10 --on 2027-01-08 {each("", "--plain")}").stdout
    expect report.contains("Pearl Tower: 100.0% visible (10 of 10 sight lines), labeled")
  })
}

test "a slip in a landmark's name is refused" with scenarios {
  with_no_files(() => {
    name = each("Creek tower", "Creek Tower\u{200f}", "Creek\u{a0}Tower", "CreekTower")
    write_rows(["Harbor House 1501,0,0,50,0"], far_tower, [
      "{name},0,2000,60,60,0,0,600,2033-06-30",
    ])
    expect run_command("w t b --on 2027-01-09 {each("", "--plain")}")
      == slip_refusal(name, "Creek Tower")
  })
}

test "a landmark's name is matched or refused, however it's typed" (seed: u32) with scenarios {
  with_no_files(() => {
    var maker = Maker(seed)
    (first, second) = (maker.below(landmark_names.size), maker.below(landmark_names.size))
    other = maker.pick([first, first, second])
    target = respelled(landmark_names[first], edit maker)
    building = respelled(landmark_names[other], edit maker)
    write_rows(["402,0,0,50,0"], "{sea}\n{target},0,2000,60,60,0,0,600,Tower view,50", [
      mall,
      "{building},0,2000,60,60,0,0,600,2033-06-30",
    ])

    ran = run_command("w t b --on 2027-01-09 --points 3 {each("", "--plain")}")
    if building == target {
      expect ran.stdout.contains("labeled \"Tower view\" from 2033-06-30\n")
    } else if other == first {
      expect ran == slip_refusal(building, target)
    } else {
      expect ran.stdout.contains("labeled \"Tower view\" until 2033-06-30\n")
    }
  })
}

test "only a building's name and a target's can be too alike" with scenarios {
  with_no_files(() => {
    command = "w t b --points 1 {each("", "--plain")}"
    (apartments, target_rows) =
      (["a,0,0,50,0", "A,0,0,50,0"], "{far_tower}\n{far_tower.upper_ascii()}")
    write_rows(apartments, target_rows, [mall, mall.upper_ascii()])
    expect run_command(command).stdout.count(" sight lines)") == 4

    write_rows(apartments, target_rows, ["Creek Tower,0,2000,60,60,0,0,600,"])
    expect run_command(command) == slip_refusal("Creek Tower", "CREEK TOWER")
  })
}

test "a far wing with a landmark's name isn't seen through" with scenarios {
  with_no_files(() => {
    command = "w t b --on 2027-01-09 {each("", "--plain")}"
    (window, tower) = ("Harbor House 301,0,0,10,0", "Creek Tower,0,2000,60,60,0,0,600,")
    write_rows([window], far_tower, [tower, "Creek Tower,0,30,40,20,0,0,40,"])
    expect run_command(command) == far_row_refusal("Creek Tower", "0", "30")

    write_rows([window], far_tower, [tower, "Creek Wing,0,30,40,20,0,0,40,"])
    expect run_command(command).stdout.contains(" 0.0% visible (0 of 1000 sight lines), no label")
  })
}

test "a landmark's row may be just 200 m outside any of its parts" with scenarios {
  (x, y, is_near) = each(
    ("230", "2230", true),
    ("-230", "1770", true),
    ("230.01", "2000", false),
    ("0", "1769.99", false),
    ("3700", "2250", true),
    ("2300", "1750", true),
    ("3700.01", "2000", false),
    ("3000", "2250.01", false),
    ("1500", "2000", false),
    ("0", "500", false),
  )
  with_no_files(() => {
    write_rows(["402,0,0,50,0"], "Pond,0,500,60,60,0,0,0,Pond view,50\n{two_piers}", [
      "Pier,0,2000,60,60,0,0,9,",
      "Pier,{x},{y},5000,5000,0,900,950,2040-01-01",
    ])
    ran = run_command("w t b --on 2027-01-09 --points 2 {each("", "--plain")}")
    expect if is_near { ran.exit_code == 0 } else { ran == far_row_refusal("Pier", x, y) }
  })
}
