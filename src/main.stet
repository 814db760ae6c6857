// viewcheck WINDOWS TARGETS BUILDINGS
import cli
import cores
import io
import system
import time
import zone
import ./city { City }
import ./fast { Aim, Group, Surveyor }
import ./findings { Catalog, Findings, NameCount }
import ./input
import ./plain
import ./report { Report }
import ./site { Apartment, Block, PointCount, Target }
import ./tally { group_size }

// Shows how much of each target every apartment sees, and what construction will take away.
data Options {
  windows: cli.File,
  targets: cli.File,
  buildings: cli.File,
  on: time.Date?,             // the date to report on, if not today
  points: PointCount = 1000,  // sight lines from each window to each target
  names: NameCount = 5,       // how many buildings to name on one line, worst first
  plain: Bool,                // use the slow, plain version, to check the fast one
}

Options is cli.Cli {
  windows as "WINDOWS", targets as "TARGETS", buildings as "BUILDINGS", on as "--on DATE"
}

data Job {
  apartments: List<Apartment>,
  targets: List<Target>,
  blocks: List<Block>,
  today: time.Date,
}

data BadInput { message: Text }

fn read_file<T: Owned, E: Shown>(file: cli.File, parse: fn(Str) -> T fails E) -> T {
  text = io.read_text(file.path()) catch e { fail BadInput { message: e.unquoted() } }
  parse(text) catch e { fail BadInput { message: "{file.text()}: {e}" } }
}

fn local_date() -> time.Date {
  here = zone.local(system.time_zone()) catch _ {
    fail BadInput { message: "the time zone is unknown, so give the date with --on" }
  }

  here.to_local(Clock.now()).date
}

fn read_job(options: Options) -> Job {
  Job {
    apartments: read_file(options.windows, text => input.apartments(text)),
    targets: read_file(options.targets, text => input.targets(text, options.points)),
    blocks: read_file(options.buildings, text => input.blocks(text)),
    today: options.on else local_date(),
  }
}

fn plain_findings(
  apartments: [Apartment],
  target: Target,
  job: Job,
  catalog: Catalog,
  names: NameCount,
) -> Findings {
  var found = Findings { points: target.points.size }
  for apartment in apartments {
    found.add(plain.survey(apartment.windows, target, job.blocks, job.today), catalog, names)
  }

  found
}

// Apartments that are surveyed together.
data Run { first: Size, end: Size }

// A run ends before its windows spread further than this, in centimeters, which is a large tower.
const widest_run = 7000

// Each core takes at least this many apartments at a time.
const batch_size = 128

fn batches(apartments: [Apartment]) -> List<List<Run>> {
  var all = List<List<Run>>(), batch = List<Run>(), first = 0
  while first < apartments.size {
    anchor = apartments[first].windows[0]
    var end = first + 1
    while end < min(first + group_size, apartments.size)
        and apartments[end].windows.all(
          window => max((window.x - anchor.x).abs(), (window.y - anchor.y).abs()) <= widest_run
        ) {
      end += 1
    }

    batch.push(Run { first, end })
    if end - batch[0].first >= batch_size or end == apartments.size { all.push(batch.take()) }
    first = end
  }

  all
}

fn print_report(job: Job, options: Options) {
  city = City(job.blocks, Catalog(job.blocks, job.today))
  aims = job.targets.map(target => Aim(target, city.catalog))
  wording = Report(job.targets, city.catalog, options.names)
  print(report.heading(job.today))
  timeline = cores.fold(
    batches(job.apartments),
    :in_order,
    wording.timeline(),
    batch => {
      var section = wording.section(), surveyor = Surveyor(city)
      for run in batch {
        apartments = job.apartments[run.first..run.end]
        var group = Group(), found = List<Findings>()
        for apartment in apartments { group.add(apartment.windows) }
        for i, target in job.targets {
          found.push(
            if options.plain {
              plain_findings(apartments, target, job, city.catalog, options.names)
            } else {
              surveyor.survey(city, group, aims[i], options.names)
            }
          )
        }

        for at, apartment in apartments {
          wording.describe(edit section, run.first + at, apartment.name, found, at)
        }
      }

      section
    },
    (edit timeline, take section) => {
      print(section.text)
      timeline.add(section)
    },
  )

  print(timeline.heading())
  _ = cores.fold(
    timeline.into_pages(),
    :in_order,
    (),
    page => wording.page_text(page, (edit out, number) => out.extend(job.apartments[number].name)),
    (edit _, take text) => print(text),
  )
}

fn print(text: [u8]) { io.with_stdout(add => add(text)) }

fn main() -> u8 {
  options = cli.read<Options>("viewcheck") catch e { return cli.report(e) }
  job = read_job(options) catch e {
    return io.report(2, "viewcheck: {system.unquoted_line(e.message)}")
  }

  print_report(job, options) catch e {
    return io.report(3, "viewcheck: the output is incomplete: {e}")
  }

  0
}
