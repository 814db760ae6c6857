// Construction that starts to hide things before it's finished, with `--early`.
import time
import server/scenarios { CommandResult, run_command }
import /src/main { with_no_files }
import /src/samples { new_year }
import /src/scenes { Maker }
import /src/site { Block }
import ./helpers/files { strip_of_sea, write_blocks, write_grades, write_rows }
import ./helpers/forts { fort_falls, write_fort_grades, write_landmarks }
import ./helpers/printed { view_in }

fn write_beach(building_rows: [Str]) {
  write_rows(["Harbor House 402,0,0,14,0"], strip_of_sea, building_rows)
}

fn write_mall_and_tower() {
  write_beach(["Beach Mall,-45,100,6,2,0,0,50,", "Coral Heights,20,100,56,2,0,0,200,2029-09-30"])
}

fn run_early(rest: Str) -> CommandResult {
  run_command("w t b --on 2027-01-08 --points 10 --early {rest}")
}

// Few months, and days near their ends, so that different dates often fall together.
fn date_near_month_end(edit maker: Maker) -> time.Date {
  first = time.Date.of(maker.pick([2027, 2028, 2028, 2029]), maker.pick([1, 2, 3, 3, 12]), 1)
  (first else panic("that's a date")).with_day(maker.pick([1, 28, 29, 30, 31]))
}

// Writes graded landmarks and the screens before them, which are finished on such dates.
fn write_dated_landmarks(edit maker: Maker) -> List<Block> {
  var blocks = write_landmarks(edit maker, 50)
  _ = write_fort_grades(edit maker)
  for edit block in blocks {
    if block.completion is not none { block.completion = date_near_month_end(edit maker) }
  }

  write_blocks(blocks)
  blocks
}

// Turns the calendar back a page at a time, and then looks for the day.
fn months_before(date: time.Date, months: Int) -> time.Date {
  var year: Int = date.year, month: Int = date.month
  for _ in 0..months {
    (year, month) = if month == 1 { (year - 1, 12) } else { (year, month - 1) }
  }

  for day in reverse 1..=date.day {
    if time.Date.of(year, month, day) is some(found) { return found }
  }

  panic("every month has a first day")
}

fn report_for(date: time.Date, early: Int, version: Str = "") -> Text {
  ran = run_command("w t b --grades g --points 10 --on {date} --early {early} {version}")
  expect ran.exit_code == 0
  ran.stdout
}

// The share of the Fort that a report gives for a date, by its timeline.
fn fort_share(report: Str, date: time.Date) -> F64 {
  fort_falls(report).last_where(fall => fall.date <= date)?.percent
    else view_in(report, "Fort").percent
}

test "a view is lost when its tower rises, months before it's finished" with scenarios {
  with_no_files(() => {
    write_mall_and_tower()
    expect run_early("12 {each("", "--plain")}") == CommandResult {
      stdout: """
        Views on 2027-01-08, with construction 12 months early

        Harbor House 402
          Sea: 90.0% visible (9 of 10 sight lines), labeled "Sea view" until 2028-09-30
            hidden by Beach Mall (10.0%)

        Views that will be lost

        2028-09-30
          Harbor House 402: Sea falls from 90.0% to 30.0%, hidden by Coral Heights (60.0%), and loses "Sea view"

        """,
    }
  })
}

test "no months early is the usual report" with scenarios {
  with_no_files(() => {
    write_mall_and_tower()
    expect run_early("0 {each("", "--plain")}") == CommandResult {
      stdout: """
        Views on 2027-01-08

        Harbor House 402
          Sea: 90.0% visible (9 of 10 sight lines), labeled "Sea view" until 2029-09-30
            hidden by Beach Mall (10.0%)

        Views that will be lost

        2029-09-30
          Harbor House 402: Sea falls from 90.0% to 30.0%, hidden by Coral Heights (60.0%), and loses "Sea view"

        """,
    }
  })
}

test "a tower that rises on the report's date already stands" with scenarios {
  with_no_files(() => {
    write_beach([
      "Coral Heights,30,100,36,2,0,0,200,2028-07-08",
      "Falcon Gate,-40,100,16,2,0,0,200,2028-07-09",
    ])
    expect run_early("18 {each("", "--plain")}") == CommandResult {
      stdout: """
        Views on 2027-01-08, with construction 18 months early

        Harbor House 402
          Sea: 60.0% visible (6 of 10 sight lines), labeled "Sea view" until 2027-01-09
            hidden by Coral Heights (40.0%)

        Views that will be lost

        2027-01-09
          Harbor House 402: Sea falls from 60.0% to 40.0%, hidden by Falcon Gate (20.0%), and loses "Sea view"

        """,
    }
  })
}

test "towers that rise on a short month's last day make one fall" with scenarios {
  with_no_files(() => {
    write_beach([
      "Coral Heights,35,100,26,2,0,0,200,2028-03-31",
      "Falcon Gate,-45,100,6,2,0,0,200,2028-03-30",
      "Pearl Tower,-30,100,16,2,0,0,200,2029-03-31",
    ])
    expect run_early("1 {each("", "--plain")}") == CommandResult {
      stdout: """
        Views on 2027-01-08, with construction 1 month early

        Harbor House 402
          Sea: 100.0% visible (10 of 10 sight lines), labeled "Sea view" until 2029-02-28

        Views that will be lost

        2028-02-29
          Harbor House 402: Sea falls from 100.0% to 60.0%, hidden by Coral Heights (30.0%), Falcon Gate (10.0%)

        2029-02-28
          Harbor House 402: Sea falls from 60.0% to 40.0%, hidden by Pearl Tower (20.0%), and loses "Sea view"

        """,
    }
  })
}

test "each row of a building rises early, and the grades follow" with scenarios {
  with_no_files(() => {
    write_rows(["Harbor House 402,0,0,14,0", "Harbor House 3101,0,0,110,0"], strip_of_sea, [
      "Coral Heights,0,100,56,2,0,0,20,2028-06-30",
      "Coral Heights,0,100,36,2,0,20,200,2029-11-30",
      "Falcon Gate,40,100,16,2,0,0,200,2031-01-31",
    ])
    write_grades(["Sea,Full sea view,80", "Sea,Sea glimpse,30"])
    expect run_early("9 --grades g {each("", "--plain")}") == CommandResult {
      stdout: """
        Views on 2027-01-08, with construction 9 months early

        Harbor House 402
          Sea: 100.0% visible (10 of 10 sight lines), labeled "Full sea view" until 2027-09-30, then "Sea glimpse" until 2030-04-30

        Harbor House 3101
          Sea: 100.0% visible (10 of 10 sight lines), labeled "Full sea view" until 2029-02-28, then "Sea view" until 2030-04-30, then "Sea glimpse"

        Views that will be lost

        2027-09-30
          Harbor House 402: Sea falls from 100.0% to 40.0%, hidden by Coral Heights (60.0%), and drops from "Full sea view" to "Sea glimpse"

        2029-02-28
          Harbor House 3101: Sea falls from 100.0% to 60.0%, hidden by Coral Heights (40.0%), and drops from "Full sea view" to "Sea view"

        2030-04-30
          Harbor House 402: Sea falls from 40.0% to 20.0%, hidden by Falcon Gate (20.0%), and loses "Sea glimpse"
          Harbor House 3101: Sea falls from 60.0% to 40.0%, hidden by Falcon Gate (20.0%), and drops from "Sea view" to "Sea glimpse"

        """,
    }
  })
}

test "a building stands however old it is" with scenarios {
  with_no_files(() => {
    write_beach([
      "Old Fort,-45,100,6,2,0,0,50,0001-01-01",
      "Coral Heights,20,100,56,2,0,0,200,2036-12-31",
    ])
    expect run_early("120 {each("", "--plain")}") == CommandResult {
      stdout: """
        Views on 2027-01-08, with construction 120 months early

        Harbor House 402
          Sea: 30.0% visible (3 of 10 sight lines), no label
            hidden by Coral Heights (60.0%), Old Fort (10.0%)

        No view will be lost.

        """,
    }
  })
}

test "the months are whole, from 0 to 120" with scenarios {
  with_no_files(() => {
    write_mall_and_tower()
    for bad in ["121", "1.5", "-1", "1e1", "12m", "99999999999999999999", "''", ""] {
      ran = run_early("{bad} {each("", "--plain")}")
      expect ran.exit_code == 2 and ran.stdout.is_empty() and ran.stderr.contains("--early")
    }
  })
}

// The rows with the real dates are kept too. They hide nothing more, but say when a landmark is
// due.
test "the report is the one that editing every date gives" (seed: u32) with scenarios {
  with_no_files(() => {
    var maker = Maker(seed)
    blocks = write_dated_landmarks(edit maker)
    (today, early) = (date_near_month_end(edit maker), maker.pick([1, 1, 2, 11, 12, 13, 120]))
    report = report_for(today, early)
    expect report == report_for(today, early, "--plain")

    write_blocks(
      blocks + blocks.map(block => Block {
        ..block,
        completion: block.completion.map(date => months_before(date, early)),
      })
    )
    expect report.cut('\n').1 == report_for(today, 0).cut('\n').1
  })
}

test "more months never show more, and a later run agrees" (seed: u32) with scenarios {
  with_no_files(() => {
    var maker = Maker(seed)
    _ = write_dated_landmarks(edit maker)
    (today, fewer) = (new_year(2026), maker.pick([0, 1, 2, 12]))
    more = fewer + maker.pick([1, 1, 11, 108])
    (hopeful, safer) = (report_for(today, fewer), report_for(today, more))
    for _ in 0..4 {
      date = months_before(date_near_month_end(edit maker), maker.pick([0, 1, 2, 12]))
      expect fort_share(safer, date) <= fort_share(hopeful, date)
      expect fort_share(safer, date) == fort_share(report_for(date, more), date)
    }
  })
}
