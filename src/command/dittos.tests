// Stray quotes, such as ditto marks, and the quoted notes that mustn't be taken for them.
import server/scenarios { CommandResult, run_command, write_file }
import /src/main {
  example_buildings, example_targets, example_windows, with_example, with_no_files,
}
import /src/samples { building_header }
import /src/scenes { Maker }
import ./helpers/files { canal_in_six_parts, far_tower, sea, write_rows }
import ./helpers/printed { refusal }

const noted_building_header = building_header.replace("\n", ",notes\n")

fn stray_quote_refusal(file: Str, line: Int) -> CommandResult {
  problem = "a cell on line {line} runs on into what looks like another row"
  refusal("{file}: {problem}, so a stray quote, such as a ditto mark, may be to blame")
}

test "ditto marks in the notes don't make a wall vanish" with scenarios {
  with_no_files(() => {
    write_rows(["Harbor House 1501,0,0,50,0"], "Sea,0,2000,2000,1000,0,0,0,Sea view,50")
    write_file(
      "b",
      noted_building_header + """
        Kiosk,500,-100,5,5,0,0,3,,surveyed
        Shed,600,-100,5,5,0,0,3,,"
        Wall,0,100,2000,10,0,0,100,,"

        """,
    )
    expect run_command("w t b --on 2027-01-09 {each("", "--plain")}") == stray_quote_refusal("b", 3)
  })
}

test "ditto marks for an apartment's name don't take its windows" with scenarios {
  with_no_files(() => {
    write_rows(
      ["101,0,0,50,180", "\",5,10,50,0", "\",8,10,50,0\n"],
      "Sea,0,2000,2000,1000,0,0,0,Sea view,50",
    )
    expect run_command("w t b --on 2027-01-09 {each("", "--plain")}") == stray_quote_refusal("w", 3)
  })
}

test "ditto marks in three columns don't make a wall vanish" with scenarios {
  with_no_files(() => {
    write_rows(["Harbor House 1501,0,0,50,0"], sea)
    write_file(
      "b",
      building_header.replace("\n", ",owner,source,notes\n") + """
        Kiosk,500,-100,5,5,0,0,3,,City,map,surveyed
        Shed,600,-100,5,5,0,0,3,,",","
        Wall,0,100,2000,10,0,0,100,,",","

        """,
    )
    expect run_command("w t b {each("", "--plain")}") == stray_quote_refusal("b", 3)
  })
}

test "a note may have a line break, or many commas" with scenarios {
  with_no_files(() => {
    write_rows(["Harbor House 1501,0,0,50,0"], "{far_tower}\n{canal_in_six_parts()}")
    write_file(
      "b",
      noted_building_header + """
        Creek Tower,0,2000,60,60,0,0,600,2033-06-30,"Piles, raft and core are done,
        says the survey"
        Creek Tower,230,2230,40,20,0,0,40,2031-01-31,
        Creek Tower 2,900,2000,60,60,0,0,300,2035-12-31,"a, b, c, d, e, f, g, h, i, j, k"

        """,
    )
    expect run_command("w t b --on 2027-01-09 --points 60 {each("", "--plain")}") == CommandResult {
      stdout: """
        Views on 2027-01-09

        Harbor House 1501
          Creek Tower (due 2033-06-30): 100.0% visible (60 of 60 sight lines), labeled "Tower view" from 2033-06-30
          Canal: 100.0% visible (60 of 60 sight lines), labeled "Canal view"

        No view will be lost.

        """,
    }
  })
}

test "a note is refused just if it has a line break and a row's commas" (seed: u32) with scenarios {
  with_example(() => {
    var maker = Maker(seed)
    grades = "target,label,threshold\nSea,Some,5\nSea,Most,90\n"
    write_file("g", grades)
    command = "w t b --grades g --points 4 --on 2027-01-08 {each("", "--plain")}"
    expected = run_command(command)
    expect expected.exit_code == 0

    (file, text) = [
      ("w", example_windows),
      ("t", example_targets),
      ("b", example_buildings),
      ("g", grades),
    ][maker.below(4)]
    var lines = text.lines().map(line => "{line},,")
    enough = lines[0].count(",")
    commas = maker.pick([0, enough - 1, enough, enough + 1])
    var note = ",".repeat(commas)
    line_break = ["", "\n", "\r\n", "\r"][maker.below(4)]
    note.insert(maker.pick([0, commas / 2, commas]), line_break)

    // The cell before the note takes up two lines.
    at = maker.below(lines.size)
    lines[at] = "{text.lines()[at]},\"a\nb\",\"{note}\""
    write_file(file, lines.join("\n"))
    is_refused = line_break != "" and commas >= enough
    expect run_command(command)
      == if is_refused { stray_quote_refusal(file, at + 2) } else { expected }
  })
}
