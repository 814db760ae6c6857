// viewcheck WINDOWS TARGETS BUILDINGS
import cli
import io
import parallel
import system
import time
import zone
import ./fast
import ./input
import ./plain
import ./report
import ./site { Apartment, Block, PointCount, Target }

// Shows how much of each target every apartment sees, and what construction will take away.
data Options {
  windows: cli.File,
  targets: cli.File,
  buildings: cli.File,
  on: time.Date?,               // the date to report on, if not today
  points: PointCount = 1000,    // sight lines from each window to each target
  names: report.NameCount = 5,  // how many buildings to name on one line, worst first
  plain: Bool,                  // use the slow, plain version, to check the fast one
}

Options is cli.Cli {
  windows as "WINDOWS", targets as "TARGETS", buildings as "BUILDINGS", on as "--on DATE"
}

data Job {
  apartments: List<Apartment>,
  targets: List<Target>,
  blocks: List<Block>,
  today: time.Date,
}

data BadInput { message: Text }

fn read_file<T: Owned, E: Shown>(file: cli.File, parse: fn(Str) -> T fails E) -> T {
  text = io.read_text(file.path()) catch e { fail BadInput { message: e.unquoted() } }
  parse(text) catch e { fail BadInput { message: "{file.text()}: {e}" } }
}

fn local_date() -> time.Date {
  here = zone.local(system.time_zone()) catch _ {
    fail BadInput { message: "the time zone is unknown, so give the date with --on" }
  }

  here.to_local(Clock.now()).date
}

fn read_job(options: Options) -> Job {
  Job {
    apartments: read_file(options.windows, text => input.apartments(text)),
    targets: read_file(options.targets, text => input.targets(text, options.points)),
    blocks: read_file(options.buildings, text => input.blocks(text)),
    today: options.on else local_date(),
  }
}

// Apartments are surveyed this many at a time, so that only their views are held in memory.
const batch_size = 256

fn print_report(job: Job, options: Options, print: fn([u8]) fails io.Error) {
  city = fast.City(job.blocks, job.today)
  aims = job.targets.map(target => fast.Aim(target))
  print(report.heading(job.today))
  var timeline = report.Timeline()
  for batch in job.apartments.chunks(batch_size) {
    views = parallel.map(batch, apartment => {
      if options.plain {
        job.targets.map(target => plain.survey(apartment.windows, target, job.blocks, job.today))
      } else {
        aims.map(aim => city.survey(apartment.windows, aim))
      }
    })

    for i, apartment in batch {
      print(report.apartment_text(apartment.name, job.targets, views[i], options.names))
      for j, target in job.targets {
        timeline.add(apartment.name, target, views[i][j], options.names)
      }
    }
  }

  timeline.print(print)
}

fn main() -> u8 {
  options = cli.read<Options>("viewcheck") catch e { return cli.report(e) }
  job = read_job(options) catch e {
    return io.report(2, "viewcheck: {system.unquoted_line(e.message)}")
  }

  io.with_stdout(print => print_report(job, options, print)) catch e {
    return io.report(3, "viewcheck: the output is incomplete: {e}")
  }

  0
}
