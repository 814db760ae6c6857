// viewcheck WINDOWS TARGETS BUILDINGS
import cli
import cores
import io
import system
import time
import zone
import ./apartments { Apartments }
import ./assembly
import ./findings { NameCount }
import ./geometry { Window }
import ./input
import ./landmarks
import ./parts { PointCount }
import ./plain
import ./report { Report }
import ./rules { landmark_rows_are_near }
import ./sections { Surroundings }
import ./site { Block, Months, Target }
import ./skim
import ./spans { Span, fits, is_too_wide }
import ./wording

// Shows how much of each target every apartment sees, and what construction will take away.
data Options {
  windows: cli.File,
  targets: cli.File,
  buildings: cli.File,
  grades: cli.File?,     // more labels for the targets, each with its own threshold
  on: time.Date?,        // the date to report on, if not today
  early: Months = 0,     // how many months before its completion each building goes up
  points: PointCount?,   // sight lines to each target, if not 200 for each part and at least 1000
  names: NameCount = 5,  // how many buildings to name on one line, worst first
  span: Span = 75,       // how many meters apart an apartment's windows may be, in x, y or z
  plain: Bool,           // use the slow, plain version, to check the fast one
}

Options is cli.Cli {
  windows as "WINDOWS",
  targets as "TARGETS",
  buildings as "BUILDINGS",
  grades as "--grades FILE",
  on as "--on DATE"
}

data Job<A> { apartments: A, targets: List<Target>, blocks: List<Block>, today: time.Date }

data BadInput { message: Text }

fn read_file<T: Owned, E: Shown>(file: cli.File, parse: fn(Str) -> T fails E) -> T {
  text = io.read_text(file.path()) catch e { fail BadInput { message: e.unquoted() } }
  parse(text) catch e { fail BadInput { message: "{file.text()}: {e}" } }
}

fn too_wide(apartment: Str, options: Options) -> BadInput {
  problem = "the apartment \"{apartment}\" has windows more than {options.span} m apart"
  advice = "give each apartment its own name, or raise --span"
  BadInput { message: "{options.windows.text()}: {problem}, so {advice}" }
}

fn local_date() -> time.Date {
  here = zone.local(system.time_zone()) catch _ {
    fail BadInput { message: "the time zone is unknown, so give the date with --on" }
  }

  here.to_local(Clock.now()).date
}

fn read_targets(options: Options) -> List<Target> {
  var targets = read_file(options.targets, text => input.targets(text, options.points))
  if options.grades is some(file) {
    read_file(file, text => assembly.add_grades(edit targets, input.grades(text)))
  }

  targets
}

fn read_blocks(targets: [Target], options: Options) -> List<Block> {
  read_file(options.buildings, text => {
    blocks = input.blocks(text, options.early)
    landmarks.check_spelling(blocks, targets)
    landmarks.check_places(blocks, targets)
    blocks
  })
}

fn read_job<A: Owned>(take apartments: A, options: Options) -> Job<A> {
  targets = read_targets(options)
  blocks = read_blocks(targets, options)
  Job { apartments, targets, blocks, today: options.on else local_date() }
}

fn print_report(take job: Job<Apartments>, options: Options) {
  Job { apartments, targets, blocks, today } = take job
  Apartments { names, batches } = take apartments
  surroundings = Surroundings(targets, blocks, today)
  writer = Report(surroundings.targets, surroundings.city.catalog)
  print(report.heading(today, options.early))

  // Each batch is dropped once it's surveyed, which makes room for the timeline.
  var waiting = batches
  waiting.reverse()
  (timeline, _) = cores.fold_stream(
    waiting,
    (edit rest) => rest.pop(),
    :in_order,
    writer.timeline(),
    (take batch) => surroundings.section(batch, names, writer, options.names),
    (edit timeline, take section) => {
      print(section.text)
      timeline.add(section)
    },
  )

  print(timeline.heading())
  _ = cores.fold(
    timeline.into_pages(),
    :in_order,
    (),
    page => writer.page_text(page, (edit out, number) => out.extend(names.get(number))),
    (edit _, take text) => print(text),
  )
}

// This checks `print_report`, so it uses none of its packing, numbering or wording.
fn print_plain_report(job: Job<Map<Text, List<Window>>>, options: Options) {
  dues = job.targets.map(target => plain.due_date(target, job.blocks, job.today))
  print(wording.heading(job.today, options.early))
  timeline = cores.fold(
    job.apartments.entry_list(),
    :in_order,
    wording.Timeline(),
    apartment => (
      copy apartment.key,
      job.targets.map(target => plain.survey(apartment.value, target, job.blocks, job.today)),
    ),
    (edit timeline, take surveyed) => {
      (name, views) = surveyed
      print(wording.apartment_text(name, job.targets, dues, views, options.names))
      for i, target in job.targets { timeline.add(name, target, dues[i], views[i], options.names) }
    },
  )

  timeline.print(text => print(text))
}

fn print(text: [u8]) { io.with_stdout(add => add(text)) }

fn run(options: Options) {
  // No report is begun if any apartment is too wide.
  claim never uses print except [print_report, print_plain_report]
  claim before print_report(job, _) { job.apartments.all_fit(options.span) }
  claim before print_plain_report(job, _) {
    every _, windows in job.apartments { fits(windows, options.span) }
  }

  // Nor if a building that's far from a target could be taken for it, and so be seen through.
  claim before print_report(job, _) { landmark_rows_are_near(job.blocks, job.targets) }
  claim before print_plain_report(job, _) { landmark_rows_are_near(job.blocks, job.targets) }

  if options.plain {
    apartments = read_file(options.windows, text => input.plain_windows(text))
    for name, windows in apartments {
      if is_too_wide(windows, options.span) { fail too_wide(name, options) }
    }

    print_plain_report(read_job(apartments, options), options)
  } else {
    apartments = skim.windows(options.windows.path())
      else read_file(options.windows, text => input.windows(text))
    if apartments.first_too_wide(options.span) is some(number) {
      fail too_wide(apartments.names.get(number).utf8() else panic("a name is text"), options)
    }

    print_report(read_job(apartments, options), options)
  }
}

fn main() -> u8 {
  options = cli.read<Options>("viewcheck", reject_repeats: true) catch e { return cli.report(e) }
  run(options) catch e {
    return match e {
      BadInput(bad) => io.report(2, "viewcheck: {system.unquoted_line(bad.message)}")
      else => io.report(3, "viewcheck: the output is incomplete: {e}")
    }
  }

  0
}
