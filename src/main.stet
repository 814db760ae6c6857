// viewcheck WINDOWS TARGETS BUILDINGS
import cli
import cores
import io
import system
import time
import zone
import ./fast
import ./findings { Catalog, Findings, NameCount }
import ./input
import ./plain
import ./report { Report }
import ./site { Apartment, Block, PointCount, Target }

// Shows how much of each target every apartment sees, and what construction will take away.
data Options {
  windows: cli.File,
  targets: cli.File,
  buildings: cli.File,
  on: time.Date?,             // the date to report on, if not today
  points: PointCount = 1000,  // sight lines from each window to each target
  names: NameCount = 5,       // how many buildings to name on one line, worst first
  plain: Bool,                // use the slow, plain version, to check the fast one
}

Options is cli.Cli {
  windows as "WINDOWS", targets as "TARGETS", buildings as "BUILDINGS", on as "--on DATE"
}

data Job {
  apartments: List<Apartment>,
  targets: List<Target>,
  blocks: List<Block>,
  today: time.Date,
}

data BadInput { message: Text }

fn read_file<T: Owned, E: Shown>(file: cli.File, parse: fn(Str) -> T fails E) -> T {
  text = io.read_text(file.path()) catch e { fail BadInput { message: e.unquoted() } }
  parse(text) catch e { fail BadInput { message: "{file.text()}: {e}" } }
}

fn local_date() -> time.Date {
  here = zone.local(system.time_zone()) catch _ {
    fail BadInput { message: "the time zone is unknown, so give the date with --on" }
  }

  here.to_local(Clock.now()).date
}

fn read_job(options: Options) -> Job {
  Job {
    apartments: read_file(options.windows, text => input.apartments(text)),
    targets: read_file(options.targets, text => input.targets(text, options.points)),
    blocks: read_file(options.buildings, text => input.blocks(text)),
    today: options.on else local_date(),
  }
}

// Each core takes this many apartments at a time.
const section_size = 128

fn print_report(job: Job, options: Options) {
  catalog = Catalog(job.blocks, job.today)
  city = fast.City(job.blocks, job.today)
  aims = job.targets.map(target => fast.Aim(target))
  wording = Report(job.targets, catalog, options.names)
  print(report.heading(job.today))
  firsts = List.filled_by(job.apartments.size.ceil_div(section_size), i => i * section_size)
  timeline = cores.fold(
    firsts,
    :in_order,
    wording.timeline(),
    first => {
      apartments = job.apartments[first..].first_items(section_size)
      var found = job.targets.map(target => Findings { points: target.points.size })
      var section = wording.section()
      for at, apartment in apartments {
        for i, target in job.targets {
          seen = if options.plain {
            plain.survey(apartment.windows, target, job.blocks, job.today)
          } else {
            city.survey(apartment.windows, aims[i])
          }

          found[i].add(seen, catalog, options.names)
        }

        wording.describe(edit section, first + at, apartment.name, found, at)
      }

      section
    },
    (edit timeline, take section) => {
      print(section.text)
      timeline.add(section)
    },
  )

  print(timeline.heading())
  _ = cores.fold(
    timeline.into_pages(),
    :in_order,
    (),
    page => wording.page_text(page, (edit out, number) => out.extend(job.apartments[number].name)),
    (edit _, take text) => print(text),
  )
}

fn print(text: [u8]) { io.with_stdout(add => add(text)) }

fn main() -> u8 {
  options = cli.read<Options>("viewcheck") catch e { return cli.report(e) }
  job = read_job(options) catch e {
    return io.report(2, "viewcheck: {system.unquoted_line(e.message)}")
  }

  print_report(job, options) catch e {
    return io.report(3, "viewcheck: the output is incomplete: {e}")
  }

  0
}
