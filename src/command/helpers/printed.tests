// What the command prints. This is the only place where tests pick a report's lines apart.
import time
import server/scenarios { CommandResult }

pub fn refusal(message: Str) -> CommandResult {
  CommandResult { exit_code: 2, stderr: "viewcheck: {message}\n" }
}

// An apartment's line about a target, which reads "SUBJECT: 12.5% visible (1 of 8 sight lines),
// PROMISE". The subject is the target's name and any due date.
pub data PrintedView { subject: Text, percent: F64, visible: Int, promise: Text }

// Reads the first apartment's line about a target.
pub fn view_in(report: Str, target: Str) -> PrintedView {
  line = report.lines().first_where(line => line.starts_with("  {target}"))
    else panic("each target has a line")
  PrintedView {
    subject: between("  ", ": ", line),
    percent: percent_after(": ", line),
    visible: between("visible (", " ", line).to_int() else panic("it has a count"),
    promise: line.cut_text("sight lines), ").1 else panic("it has a label, or says that it hasn't"),
  }
}

// A line of the timeline, which reads "APARTMENT: TARGET falls from 50.0% to 12.5%, hidden by …,
// and ENDING". `percent` is the share that's left, and only a fall that ends a grade has an ending.
pub data PrintedFall { date: time.Date, apartment: Text, target: Text, percent: F64, ending: Text? }

pub fn falls_in(report: Str) -> List<PrintedFall> {
  timeline = report.cut_text("\nViews that will be lost\n\n").1 else return []
  timeline.split_text("\n\n").flat_map(day => {
    lines = day.lines()
    date = time.Date.parse(lines[0]) else panic("each day starts with its date")
    lines[1..].map(line => PrintedFall {
      date,
      apartment: between("  ", ": ", line),
      target: between(": ", " falls from ", line),
      percent: percent_after(" to ", line),
      ending: line.cut_text(", and ").1,
    })
  })
}

fn between(start: Str, end: Str, line: Str) -> Text {
  rest = line.cut_text(start).1 else panic("the line has those words")
  rest.cut_text(end).0
}

fn percent_after(words: Str, line: Str) -> F64 {
  between(words, "%", line).to_float() else panic("it has a share")
}
