// viewcheck WINDOWS TARGETS BUILDINGS
import cli
import cores
import io
import system
import time
import zone
import ./apartments { Apartments }
import ./findings { NameCount }
import ./input
import ./report { Report }
import ./sections { Site }
import ./site { Block, PointCount, Target }
import ./skim

// Shows how much of each target every apartment sees, and what construction will take away.
data Options {
  windows: cli.File,
  targets: cli.File,
  buildings: cli.File,
  on: time.Date?,             // the date to report on, if not today
  points: PointCount = 1000,  // sight lines from each window to each target
  names: NameCount = 5,       // how many buildings to name on one line, worst first
  plain: Bool,                // use the slow, plain version, to check the fast one
}

Options is cli.Cli {
  windows as "WINDOWS", targets as "TARGETS", buildings as "BUILDINGS", on as "--on DATE"
}

data Job { apartments: Apartments, targets: List<Target>, blocks: List<Block>, today: time.Date }

data BadInput { message: Text }

fn read_file<T: Owned, E: Shown>(file: cli.File, parse: fn(Str) -> T fails E) -> T {
  text = io.read_text(file.path()) catch e { fail BadInput { message: e.unquoted() } }
  parse(text) catch e { fail BadInput { message: "{file.text()}: {e}" } }
}

fn local_date() -> time.Date {
  here = zone.local(system.time_zone()) catch _ {
    fail BadInput { message: "the time zone is unknown, so give the date with --on" }
  }

  here.to_local(Clock.now()).date
}

fn read_job(options: Options) -> Job {
  Job {
    apartments: skim.windows(options.windows.path())
      else read_file(options.windows, text => input.windows(text)),
    targets: read_file(options.targets, text => input.targets(text, options.points)),
    blocks: read_file(options.buildings, text => input.blocks(text)),
    today: options.on else local_date(),
  }
}

fn print_report(take job: Job, options: Options) {
  Job { apartments, targets, blocks, today } = take job
  Apartments { names, batches } = take apartments
  site = Site(targets, blocks, today, options.plain)
  wording = Report(site.targets, site.city.catalog, options.names)
  print(report.heading(today))

  // Each batch is dropped once it's surveyed, which makes room for the timeline.
  var waiting = batches
  waiting.reverse()
  (timeline, _) = cores.fold_stream(
    waiting,
    (edit rest) => rest.pop(),
    :in_order,
    wording.timeline(),
    (take batch) => site.section(batch, names, wording, options.names),
    (edit timeline, take section) => {
      print(section.text)
      timeline.add(section)
    },
  )

  print(timeline.heading())
  _ = cores.fold(
    timeline.into_pages(),
    :in_order,
    (),
    page => wording.page_text(page, (edit out, number) => out.extend(names.get(number))),
    (edit _, take text) => print(text),
  )
}

fn print(text: [u8]) { io.with_stdout(add => add(text)) }

fn main() -> u8 {
  options = cli.read<Options>("viewcheck") catch e { return cli.report(e) }
  job = read_job(options) catch e {
    return io.report(2, "viewcheck: {system.unquoted_line(e.message)}")
  }

  print_report(job, options) catch e {
    return io.report(3, "viewcheck: the output is incomplete: {e}")
  }

  0
}
