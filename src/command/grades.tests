// The grades that a line promises, and the drops in the timeline.
import server/scenarios { CommandResult, run_command }
import /src/main { with_no_files }
import /src/samples { new_year, screen }
import /src/scenes { Maker }
import /src/site { Block }
import ./helpers/files { lagoon, write_blocks, write_grades, write_rows }
import ./helpers/forts { fort_falls, is_finished, write_fort_grades, write_landmarks }
import ./helpers/printed { refusal, view_in }

fn write_graded_sea() {
  write_rows(
    ["101,0,0,10,0", "2001,0,0,70,0", "4001,0,0,150,0", "4002,0,-30,150,180"],
    "Sea,0,1000,2000,0,0,0,0,Sea view,50",
    [
      "Alpha,-80,100,40,2,0,0,100,2028-03-31", "Beta,-50,100,20,2,0,0,200,2029-09-30",
      "Gamma,-5,100,70,2,0,0,100,2031-01-31", "Delta,70,100,80,2,0,0,30,2032-06-30",
      "Mall,-45,100,110,2,0,0,20,",
    ],
  )
  write_grades(["Sea,Sea glimpse,10", "Sea,Full sea view,90", "Sea,Partial sea view,40"])
}

fn fort_label(threshold: Int) -> Text {
  if threshold == 50 { "\"Fort view\"" } else { "\"{threshold}\"" }
}

// The threshold of the Fort's grade in each year from 2026 to 2030, or 0 if it has none. It's
// worked out from the count in that year's own report.
fn fort_grades(thresholds: [Int], blocks: [Block], reports: [Text]) -> List<Int> {
  List.filled_by(reports.size, at => {
    count = view_in(reports[at], "Fort").visible
    is_built = is_finished("Fort", blocks, new_year(2026 + at))
    thresholds.filter(threshold => is_built and threshold <= 10 * count).max() else 0
  })
}

fn yearly_reports(version: Str) -> List<Text> {
  List.filled_by(5, at => {
    run_command("w t b --grades g --points 10 --on {new_year(2026 + at)} {version}").stdout
  })
}

test "a line gives each grade in turn, and the timeline each drop" with scenarios {
  with_no_files(() => {
    write_graded_sea()
    command = "w t b --on 2027-01-09 --grades g --points 20 {each("", "--plain")}"
    expect run_command(command) == CommandResult {
      stdout: """
        Views on 2027-01-09

        101
          Sea: 45.0% visible (9 of 20 sight lines), labeled "Partial sea view" until 2031-01-31, then "Sea glimpse" until 2032-06-30
            hidden by Mall (55.0%)

        2001
          Sea: 100.0% visible (20 of 20 sight lines), labeled "Full sea view" until 2028-03-31, then "Sea view" until 2031-01-31, then "Sea glimpse"

        4001
          Sea: 100.0% visible (20 of 20 sight lines), labeled "Full sea view"

        4002
          Sea: 0.0% visible (0 of 20 sight lines), no label
            behind the wall: 100.0%

        Views that will be lost

        2028-03-31
          2001: Sea falls from 100.0% to 80.0%, hidden by Alpha (20.0%), and drops from "Full sea view" to "Sea view"

        2029-09-30
          2001: Sea falls from 80.0% to 70.0%, hidden by Beta (10.0%)
          4001: Sea falls from 100.0% to 90.0%, hidden by Beta (10.0%)

        2031-01-31
          101: Sea falls from 45.0% to 35.0%, hidden by Gamma (10.0%), and drops from "Partial sea view" to "Sea glimpse"
          2001: Sea falls from 70.0% to 35.0%, hidden by Gamma (35.0%), and drops from "Sea view" to "Sea glimpse"

        2032-06-30
          101: Sea falls from 35.0% to 0.0%, hidden by Delta (35.0%), and loses "Sea glimpse"

        """,
    }
  })
}

test "a later run has the grades that were promised" with scenarios {
  with_no_files(() => {
    write_graded_sea()
    command = "w t b --on 2029-09-30 --grades g --points 20 {each("", "--plain")}"
    expect run_command(command) == CommandResult {
      stdout: """
        Views on 2029-09-30

        101
          Sea: 45.0% visible (9 of 20 sight lines), labeled "Partial sea view" until 2031-01-31, then "Sea glimpse" until 2032-06-30
            hidden by Mall (55.0%), Alpha (20.0%), Beta (10.0%)

        2001
          Sea: 70.0% visible (14 of 20 sight lines), labeled "Sea view" until 2031-01-31, then "Sea glimpse"
            hidden by Alpha (20.0%), Beta (10.0%)

        4001
          Sea: 90.0% visible (18 of 20 sight lines), labeled "Full sea view"
            hidden by Beta (10.0%)

        4002
          Sea: 0.0% visible (0 of 20 sight lines), no label
            behind the wall: 100.0%

        Views that will be lost

        2031-01-31
          101: Sea falls from 45.0% to 35.0%, hidden by Gamma (10.0%), and drops from "Partial sea view" to "Sea glimpse"
          2001: Sea falls from 70.0% to 35.0%, hidden by Gamma (35.0%), and drops from "Sea view" to "Sea glimpse"

        2032-06-30
          101: Sea falls from 35.0% to 0.0%, hidden by Delta (35.0%), and loses "Sea glimpse"

        """,
    }
  })
}

test "a grade needs a known target, and a label and a threshold of its own" with scenarios {
  (row, problem) = each(
    ("Marina,Marina glimpse,5", "\"Marina\" isn't in the targets file"),
    ("Lagoon,Water glimpse,25.0", "\"Lagoon\" has two grades with the threshold 25.0"),
    ("Lagoon,Water glimpse,80", "\"Lagoon\" has two grades with the threshold 80.0"),
    ("Lagoon,Water view,5", "\"Lagoon\" has two grades with the label \"Water view\""),
    ("Lagoon,Full water view,5", "\"Lagoon\" has two grades with the label \"Full water view\""),
  )
  with_no_files(() => {
    write_rows(["101,0,20,100,0"], lagoon)
    write_grades(["Lagoon,Full water view,80", row])
    expect run_command("w t b --on 2027-01-09 --grades g {each("", "--plain")}")
      == refusal("g: the target {problem}")
  })
}

test "each year's report promises the grades that later years find" (seed: u32) with scenarios {
  with_no_files(() => {
    var maker = Maker(seed)
    blocks = write_landmarks(edit maker, 50)
    thresholds = write_fort_grades(edit maker)
    reports = yearly_reports(each("", "--plain"))
    held = fort_grades(thresholds, blocks, reports)
    for now, report in reports {
      var promise = if held[now] > 0 { "labeled {fort_label(held[now])}" } else { "no label" }
      var endings = List<Text>()
      for at in now + 1..held.size {
        (date, was, next) = (new_year(2026 + at), held[at - 1], held[at])
        if was == next { continue }

        if was == 0 {
          promise = "labeled {fort_label(next)} from {date}"
        } else if next == 0 {
          promise.add(" until {date}")
          endings.push("{date} loses {fort_label(was)}")
        } else {
          promise.add(" until {date}, then {fort_label(next)}")
          endings.push("{date} drops from {fort_label(was)} to {fort_label(next)}")
        }
      }

      expect view_in(report, "Fort").promise == promise
      expect endings == fort_falls(report).filter_map(fall => "{fall.date} {try fall.ending}")
    }
  })
}

test "a new building can start a lower grade sooner, but raises none" with scenarios {
  with_no_files(() => {
    write_rows(["402,0,0,10,0"], "Fort,0,200,100,0,0,0,0,Fort view,50")
    write_grades(["Fort,Glimpse,10"])
    command = "w t b --grades g --points 10 --on 2027-01-09 {each("", "--plain")}"
    late = screen("Late", 0, 6, 2030)
    write_blocks([late])
    expect run_command(command).stdout.contains("view\" until 2030-01-01, then \"Glimpse\"\n")
    write_blocks([late, screen("Soon", 0, 6, 2028)])
    expect run_command(command).stdout.contains("view\" until 2028-01-01, then \"Glimpse\"\n")
  })
}
