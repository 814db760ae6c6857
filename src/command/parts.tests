// Targets in several parts, and how many points they get.
import server/scenarios { CommandResult, run_command }
import /src/main { with_no_files }
import /src/scenes { Maker }
import ./helpers/files { canal_in_six_parts, lagoon, mall, meters, sea, write_rows }
import ./helpers/printed { refusal, view_in }

// A flat sea, 5 km wide and from 1 to 3 km away, in equal strips.
fn sea_in_strips(count: Int) -> Text {
  width = 500_000 / count
  List
    .filled_by(count, at => {
      "Sea,{meters(width * at + width / 2 - 250_000)},2000,{meters(width)},2000,0,0,0,Sea view,10\n"
    })
    .join("")
}

// An upright skyline, 2 km wide, 200 m tall and 2 km away, in equal parts.
fn skyline_in_parts(count: Int) -> Text {
  width = 200_000 / count
  List
    .filled_by(count, at => {
      x = meters(width * at + width / 2 - 100_000)
      "Skyline,{x},2000,{meters(width)},0,0,0,200,Skyline view,35\n"
    })
    .join("")
}

test "a bent coast is one target, whose overlap counts once" with scenarios {
  with_no_files(() => {
    write_rows(
      ["North 3101,0,20,100,0", "West 3102,-20,0,100,270", "Inland 3103,20,-20,100,135"],
      "Sea,0,2000,6000,2000,0,0,0,Sea view,25\nSea,-2000,0,2000,6000,0,0,0,Sea view,25",
      ["Coral Heights,-200,0,60,300,0,0,260,2029-09-30"],
    )
    command = "w t b --on 2027-01-09 {each("", "--plain")}"
    expect run_command(command) == CommandResult {
      stdout: """
        Views on 2027-01-09

        North 3101
          Sea: 69.7% visible (582 of 834 sight lines), labeled "Sea view"
            behind the wall: 30.2%

        West 3102
          Sea: 69.7% visible (582 of 834 sight lines), labeled "Sea view"
            behind the wall: 30.2%

        Inland 3103
          Sea: 19.3% visible (161 of 834 sight lines), no label
            behind the wall: 80.6%

        Views that will be lost

        2029-09-30
          North 3101: Sea falls from 69.7% to 54.4%, hidden by Coral Heights (15.3%)
          West 3102: Sea falls from 69.7% to 30.2%, hidden by Coral Heights (39.5%)

        """,
    }
  })
}

test "parts share their target's points by size, wherever their rows are" with scenarios {
  with_no_files(() => {
    write_rows(
      ["North,0,20,30,0", "East,20,0,30,90", "South,0,-20,30,180"],
      [
        "Fireworks,-500,1000,100,20,0,100,400,Fireworks view,40",
        "Buoys,-500,900,0,0,0,0,0,Buoy view,50",
        "Fireworks,1000,-500,100,100,0,200,200,Fireworks view,40.0",
        "Buoys,900,-500,0,0,0,0,0,Buoy view,50",
        "Fireworks,-500,-1000,50,200,0,200,210,Fireworks view,40",
      ].join("\n"),
    )
    command = "w t b --on 2027-01-09 --points 11 {each("", "--plain")}"
    expect run_command(command) == CommandResult {
      stdout: """
        Views on 2027-01-09

        North
          Fireworks: 54.5% visible (6 of 11 sight lines), labeled "Fireworks view"
            behind the wall: 45.4%
          Buoys: 54.5% visible (6 of 11 sight lines), labeled "Buoy view"
            behind the wall: 45.4%

        East
          Fireworks: 27.2% visible (3 of 11 sight lines), no label
            behind the wall: 72.7%
          Buoys: 45.4% visible (5 of 11 sight lines), no label
            behind the wall: 54.5%

        South
          Fireworks: 45.4% visible (5 of 11 sight lines), labeled "Fireworks view"
            behind the wall: 54.5%
          Buoys: 45.4% visible (5 of 11 sight lines), no label
            behind the wall: 54.5%

        No view will be lost.

        """,
    }
  })
}

test "a target's rows have to agree on its label and its threshold" with scenarios {
  with_no_files(() => {
    (cells, what) = each(("Water view,30", "thresholds"), ("Lagoon view,25", "labels"))
    write_rows(["101,0,20,100,0"], "{lagoon}\nLagoon,-2000,0,2000,6000,0,0,0,{cells}")
    expect run_command("w t b --on 2027-01-09 {each("", "--plain")}")
      == refusal("t: the target \"Lagoon\" has rows with different {what}")
  })
}

test "a target needs a point for each part" with scenarios {
  with_no_files(() => {
    write_rows(
      ["101,0,20,100,0"],
      "{sea}\n" + "خور دبي,0,900,50,50,0,0,0,Creek view,50\n".repeat(3),
    )
    command = "w t b {each("", "--plain")} --points"
    expect run_command("{command} 3").stdout.contains("خور دبي: 100.0% visible (1 of 1 sight")
    expect run_command("{command} 2")
      == refusal("t: the target \"خور دبي\" has 3 parts, so --points must be at least that")
  })
}

test "a sea in 100 strips gets its true share" with scenarios {
  with_no_files(() => {
    write_rows(
      ["Harbor House 601,0,0,20.74,0", "Harbor House 602,0,0,20.86,0"],
      sea_in_strips(100),
      [mall],
    )
    expect run_command("w t b --on 2027-01-09 {each("", "--plain")}") == CommandResult {
      stdout: """
        Views on 2027-01-09

        Harbor House 601
          Sea: 3.0% visible (600 of 20000 sight lines), no label
            hidden by Mall (97.0%)

        Harbor House 602
          Sea: 22.5% visible (4500 of 20000 sight lines), labeled "Sea view"
            hidden by Mall (77.5%)

        No view will be lost.

        """,
    }
  })
}

test "each target gets points for its own rows" with scenarios {
  with_no_files(() => {
    fireworks = List.filled_by(5, at => {
      "Fireworks,{200 * at - 400},500,100,100,0,100,300,Fireworks view,50\n"
    })

    write_rows(
      ["Harbor House 1501,0,0,50,0"],
      skyline_in_parts(100) + fireworks.join("") + canal_in_six_parts(),
      ["Wall,0,1000,4000,0,0,0,99,"],
    )
    expect run_command("w t b --on 2027-01-09 {each("", "--plain")}") == CommandResult {
      stdout: """
        Views on 2027-01-09

        Harbor House 1501
          Skyline: 26.5% visible (5300 of 20000 sight lines), no label
            hidden by Wall (73.5%)
          Fireworks: 100.0% visible (1000 of 1000 sight lines), labeled "Fireworks view"
          Canal: 100.0% visible (1200 of 1200 sight lines), labeled "Canal view"

        No view will be lost.

        """,
    }
  })
}

// The true shares come from similar triangles, and not from any points. A part's points can be up
// to 1.2 percentage points off along one axis, and the report rounds down.
test "a share is near the area's, however many parts it has" (seed: u32) with scenarios {
  with_no_files(() => {
    var maker = Maker(seed)
    (parts, percent) = (1 + maker.below(maker.pick([10, 40, 120])), F64(1 + maker.below(99)))
    target = ["Sea", "Skyline"][maker.below(2)]
    if target == "Sea" {
      // The sea comes into view at `edge`. A tall mall keeps rounding from moving that.
      edge = 3000.0 - 20.0 * percent
      height = 2000.0 * edge / (edge - 105.0)
      write_rows(["A,0,-0.1,{height},0"], sea_in_strips(parts), ["Mall,0,100,2000,10,0,0,2000,"])
    } else {
      // The wall is halfway to the skyline.
      top = (50.0 + 2.0 * (100.0 - percent)) / 2.0
      write_rows(["A,0,-0.1,50,0"], skyline_in_parts(parts), ["Wall,0,1000,4000,0,0,0,{top},"])
    }

    expect (view_in(run_command("w t b").stdout, target).percent - percent).abs() <= 1.3
  })
}
