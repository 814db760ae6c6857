// These tests run the real main on a simulated machine. Here are the example, the command line and
// the exit codes, and each other topic has a file in command/.
import server/scenarios { CommandResult, run_command, start_command, write_file }
import ./command/helpers/files { write_grades, write_rows }
import ./command/helpers/printed { refusal }

pub const example_windows: Str = embed "../example/windows.csv"
pub const example_targets: Str = embed "../example/targets.csv"
pub const example_buildings: Str = embed "../example/buildings.csv"
pub const example_report: Str = embed "../example/report.txt"

// Runs a scene on a machine that has the command, and only the files that the scene writes.
pub fn with_no_files(scene: fn()) { scenarios.run(main, autostart: false, scene) }

// This machine starts with the example's windows, targets and buildings, in the files w, t and b.
pub fn with_example(scene: fn()) {
  scenarios.run(
    main,
    autostart: false,
    files: [("w", example_windows), ("t", example_targets), ("b", example_buildings)],
    scene,
  )
}

fn expect_repeat_refused(options: Str, name: Str) {
  ran = run_command("w t b {options}")
  expect ran.exit_code == 2 and ran.stdout.is_empty()
  expect ran.stderr.contains("{name} was given twice")
}

test "the example's report" with scenarios {
  with_example(() => {
    expect run_command("w t b --on 2027-01-08 {each("", "--plain")}")
      == CommandResult { stdout: example_report }
  })
}

test "on its completion date, a building moves from the timeline to the view" with scenarios {
  with_example(() => {
    eve = run_command("w t b --points 10 --on 2031-01-30").stdout
    expect eve.contains("labeled \"Fireworks view\" until 2031-01-31\n")
    expect eve.contains("\nViews that will be lost\n\n2031-01-31\n")

    day = run_command("w t b --points 10 --on 2031-01-31").stdout
    expect not day.contains("Fireworks view") and day.contains("\n    hidden by Falcon Gate")
    expect day.ends_with("\nNo view will be lost.\n")
  })
}

test "past the limit on names, the rest of the buildings are counted" with scenarios {
  with_example(() => {
    command = "w t b --on 2027-01-08 --names"
    expect run_command("{command} 2").stdout == example_report
    expect run_command("{command} 1").stdout.contains("hidden by Beach Mall (70.2%) and 1 more\n")
  })
}

test "the date is today's unless it's given" with scenarios {
  with_example(() => {
    expect run_command("w t b --points 1").stdout.starts_with("Views on {time.date(Clock.now())}\n")
  })
}

test "bad input is refused before anything is printed" with scenarios {
  with_example(() => {
    expect run_command("w t x") == refusal("x: no such file or folder")
    write_file("bad", example_windows + "Roof,0,0,150,400\n")
    expect run_command("bad t b {each("", "--plain")}")
      == refusal("bad: facing: must be from 0 to 360 degrees, on line 6")
    expect run_command("w t b --points 0").exit_code == 2
    expect run_command("w t b --on 2027-02-30").exit_code == 2
  })
}

test "a reader that goes away ends the tool with 141" with scenarios {
  with_example(() => {
    process = start_command("w t b --points 1")
    process.close_output()
    expect process.wait_for_exit(1m) == 141
  })
}

test "a second grades file doesn't replace the first" with scenarios {
  with_no_files(() => {
    write_rows(["Harbor House 1501,0,0,50,0"], "Sea,0,2000,2000,1000,0,0,0,Sea view,50")
    write_file("full.csv", "target,label,threshold\nSea,Full sea view,80\n")
    write_file("glimpse.csv", "target,label,threshold\nSea,Sea glimpse,10\n")
    expect_repeat_refused("--on 2027-01-09 --grades full.csv --grades glimpse.csv", "--grades")
  })
}

test "no option takes two values, even if they're the same" with scenarios {
  (name, value) = each(
    ("--grades", "g"),
    ("--on", "2027-01-09"),
    ("--early", "0"),
    ("--points", "9"),
    ("--names", "5"),
    ("--span", "75"),
  )
  with_example(() => {
    write_grades([])
    expect_repeat_refused(
      "{name} {value} {each("", "--plain")} {name}{each(" ", "=")}{value}",
      name,
    )
  })
}

test "--plain takes no value, so it may be repeated" with scenarios {
  with_example(() => {
    expect run_command("w t b --plain --on 2027-01-08 --plain")
      == CommandResult { stdout: example_report }
  })
}
