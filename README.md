# viewcheck

viewcheck tells a property firm's staff which apartments can see the sea, the fireworks or a landmark, and for how long. You give it the windows, the things to look at (the *targets*), and the buildings with their completion dates. It prints how much of each target every apartment sees and which label that earns, names the buildings in the way, and lists the views that construction will take away.

Read the [limits](#limits) before you promise a view to a resident.

## Run it
From this folder, build the program and run it on the example's three files:

    stet build -o tmp/viewcheck
    tmp/viewcheck example/windows.csv example/targets.csv example/buildings.csv --on 2027-01-08

Here is part of what that prints, and [example/report.txt](example/report.txt) has all of it.

    Harbor House 3101
      Sea: 92.8% visible (928 of 1000 sight lines), labeled "Sea view"
        hidden by Pearl Tower (7.2%)
      Fireworks: 100.0% visible (1000 of 1000 sight lines), labeled "Fireworks view" until 2031-01-31

    Views that will be lost

    2029-09-30
      Harbor House 3101: Sea falls from 92.8% to 52.5%, hidden by Coral Heights (40.3%)

Each target is a set of points that are spread through its area. An apartment sees a point if any of its windows has a clear line to it, and the point counts once. The date after "until" is the first on which the label no longer holds. Shares are of the whole target, and are rounded down. Two buildings may hide the same points, so their shares can add up to more than what's lost.

## The files
The files are CSV in UTF-8, with a header. Lengths are in meters, and are rounded to centimeters. `x` is east and `y` is north on any flat map grid (not latitude and longitude), and all heights are from one level, such as the sea's. Angles are compass degrees, so 0 is north and 90 is east.

- **Windows** have the columns `apartment,x,y,z,facing`, with a row for each window. Give each apartment a name of its own, such as "Harbor House 402", and list the windows tower by tower, which is quickest.
- **Targets** have `target,x,y,width,depth,bearing,base,top,label,threshold`. Each row is a box that's centered on `x,y`, with its depth along `bearing`. It may be flat, like the sea. Rows with the same name are parts of one target. An apartment gets `label` if it sees at least `threshold` percent, unless it earns a higher grade.
- **Buildings** have `building,x,y,width,depth,bearing,base,top,completion`. Each row is a box too, and rows with the same name make one building. A box blocks views from its completion date on, or always if that's blank. If a target is also a building, give it the same name in both files.
- **Grades** are optional, and have `target,label,threshold`. Each row gives a target one more label, and the rows may come in any order.

## Options
| Option | What it does |
|-|-|
| `--on DATE` | It reports on this date, and not on today. |
| `--grades FILE` | It reads more labels for the targets, each with its own threshold. |
| `--early N` | It counts each building from N whole months before its completion, from 0 to 120. The default is 0. |
| `--points N` | It gives each target N points, up to a million, which its parts share. By default a target gets 200 for each of its rows, but at least 1000 and at most a million. |
| `--names N` | It names up to N buildings on a line, worst first, and counts the rest. The default is 5. |
| `--span N` | It lets an apartment's windows be N whole meters apart in `x`, in `y` or in `z`, from 1 to 20,000,000. The default is 75. |
| `--plain` | It uses the plain version, which is there to check the fast one. That prints the same, but is thousands of times slower and keeps the timeline in memory as text. |

## A bent coast, with grades
One box around a bent coast would cover land too, so [example/bent-coast.csv](example/bent-coast.csv) has one for each stretch:

    target,x,y,width,depth,bearing,base,top,label,threshold
    Sea,0,2000,6000,2000,0,0,0,Sea view,50
    Sea,2500,-500,2000,5000,20,0,0,Sea view,50

"Sea view" is one grade, and [example/grades.csv](example/grades.csv) adds three:

    target,label,threshold
    Sea,Full sea view,80
    Sea,Partial sea view,25
    Sea,Sea glimpse,10

This command uses both:

    tmp/viewcheck example/windows.csv example/bent-coast.csv example/buildings.csv --grades example/grades.csv --on 2027-01-08

Here is part of [its report](example/graded-report.txt):

    Harbor House 3101
      Sea: 97.2% visible (934 of 960 sight lines), labeled "Full sea view" until 2031-01-31, then "Sea view"
        hidden by Pearl Tower (2.7%)

    2031-01-31
      Harbor House 3101: Sea falls from 81.0% to 77.5%, hidden by Falcon Gate (3.5%), and drops from "Full sea view" to "Sea view"

On any date, an apartment holds just the grade with the highest threshold that its view meets. Its line gives each one that it will hold, in turn, and if the last has an "until", none follows it. On each "until" date, the timeline says "and drops from", or "and loses" if no grade is left.

A target's parts share its points by size, and may overlap. A point that's in or on an earlier part is dropped, which is why 960 of the 1000 remain here.

## Landmarks that aren't built yet
A landmark is a target that has a building's name. That building never hides it, and its due date is the latest completion among the building's rows. Until then, every apartment's line for it says so:

    Creek Tower (due 2033-06-30): 100.0% visible (1000 of 1000 sight lines), labeled "Tower view" from 2033-06-30

The counts, and what hides the rest, are for the report's date. The first grade is judged on the due date, with all the buildings that stand by then, including those completed that day. So a view that's clear today has no label if it will be lost first. The timeline lists its falls as usual, and says "and drops" or "and loses" only on a date after "until".

## Safer dates, with `--early`
A tower reaches its full height a year or more before its completion date, so the usual "until" dates are too hopeful. Use `--early` to give residents a safer date, without editing the buildings file. With `--early 12`, the first example has these lines:

    Views on 2027-01-08, with construction 12 months early

      Fireworks: 100.0% visible (1000 of 1000 sight lines), labeled "Fireworks view" until 2030-01-31

Each row goes up that many months before its completion, on the same day of the month, or on that month's last day if it has no such day. If that's on or before the report's date, it already stands. The counts, the buildings named, each "until" and the timeline follow those dates, and the report's own date stays.

A landmark's due date doesn't move. It hides other targets from the earlier date, but no label for it starts until it's really finished. So a view of it has no label if a neighbor now rises in the way by then.

## What's refused
For bad input, the program says what's wrong and exits with 2, before it prints any of the report. It exits with 3 if it can't write, or with 141 if its reader has gone. Besides missing columns and bad values, it refuses these:

- **An apartment is too wide** if two of its windows differ by more than 75 m (or `--span`) in `x`, in `y` or in `z`. That usually means that two towers use one name. The message names the first such apartment.
- **Ditto marks would join two rows,** since in CSV two lone quotes make one cell of everything between them. So a cell in any file is refused if it has both a line break and enough commas for a row, which is at least one fewer than the header has columns. Ditto marks in several columns are refused too. Other quoted cells may have line breaks or commas.
- **A building's name is nearly a target's** if they differ only in letter case, spaces of any kind or invisible marks. Spell them the same, or rename one.
- **A building row has a landmark's name, but isn't near it.** A row is near if its center is in or on the outline of any of the target's parts on the map, widened by 200 m on all four sides. Heights and dates don't matter. Give a row that's further away another name.
- **A target's rows disagree** on `label` or `threshold`, or it has more parts than points.
- **A grade names no known target,** or two of a target's grades share a label or a threshold.
- **An option that takes a value is given twice.** So put all the grades in one file.

## Limits
The program gives no warning of any of these.

### The model is simpler than the city
- There's no terrain, so lines pass under a box whose base is its ground level. Start such a box at the sea's level.
- The earth is flat, and there's no haze, so even a sea that's beyond the horizon is seen.
- An apartment is reported whether or not its own tower is finished. So an off-plan apartment can be labeled for a view that's lost before handover. Use `--on` with that date.
- Lines start 10 cm outside the glass, so a window that's further than that inside its tower's box is hidden by that tower.
- Rounding to centimeters can open a seam between two boxes that only meet. Let them overlap a little.

### Shares are estimates
A threshold is judged on the target's points, which only estimate its area. So a view that's within a few percentage points of the threshold can get the wrong label. The table has the worst errors in a made-up city of 100,000 apartments, in percentage points, against a run with `--points 100000`. Another site's could be greater.

| Target | Default points | `--points 10000` |
|-|-|-|
| A sea in one box | 3.4 | 0.9 |
| A sea in 50 parts | 1.2 | 1.2 |
| A tower | 2.0 | 0.8 |
| Fireworks | 3.6 | 1.5 |

- With the default points, 4% of the apartments were more than one percentage point off for the one-box sea.
- Fewer than 200 points a part can be far worse. With `--points 1000`, a skyline in 100 parts shows 40.0% where 26.0% can be seen. The default averages fewer than 200 a part only for a target of more than 5000 parts.
- Flat parts at different heights are both counted where they overlap, so give them the same height.
- Points are whole centimeters, so they can miss a thin, slanting part, and an overlap with it is then counted twice. A few centimeters of thickness is too little to stop that. At 3 cm, 35 of 334 overlapping points remained, and even at 50 cm, 2 did. It's safer not to overlap such a part.

### Some mistakes in the files aren't caught
- Apartments with one name are merged if they're within the span, even if they're in different towers.
- Most misspellings of a landmark's name get through, such as "Creek Towr" or "Creek-Tower". That building then hides its own target, which is labeled until it's built, and not from then.
- An accent that's typed as a separate character makes a different name, though it looks the same.
- A nearby row with a landmark's name never hides it, even from a window that's right behind that row. It also delays the label until it's finished, so give a later annex its own name.
- Stray quotes that begin in the header can still swallow rows.

### Some cities are slow
On four cores with AVX-512, the made-up city takes a little over a second and 31 MB, for a report of 140 MB. Its 100,000 apartments have one to six windows each, and it has 5 targets and 10,000 boxes. With only AVX2, it takes about 2.5 seconds.

- Towers that were entered floor by floor made it about ten times slower.
- Windows in random order make it about eight times slower. If every tower uses the same names, and `--span` is raised to allow that, it takes over a minute and 1 GB.
- A sea of 50 parts, with its 10,000 points, takes about twice as long. A target of 10,000 parts and a million points takes 5 to 10 seconds, since each point is tested against the earlier parts.
- A sea that's seen across much of the city is slower too. With 1000 points, one that bends around the city's end takes about twice as long and 80 MB, and one box around it all takes five times as long.
- Windows that come from a pipe, or from a file with anything odd in it, such as a quote inside a name, take more time and memory to read.

## What's proved, and what's only tested
A proof holds for every input, but these have three gaps. **The counts are proved only for `--plain`,** and an ordinary run is tested against it. **The proofs are about a target's points,** and not its area. **They start after the files are read, and stop before the numbers are printed.**

Within those bounds, this is proved:
- A box blocks a sight line just if they share a point, among all the places on the line that are fractions of its length, in whole numbers up to 2^53.
- A line starts just in front of its window, and nothing behind that window's wall is seen.
- `--plain` counts just the points that an apartment sees past the standing buildings, today and on every later date. It finds just the buildings that hide something, each once, with the right count and worst first.
- A box rises just `--early` months before its completion. Neither adding buildings nor a greater `--early` ever raises a count.
- A target's parts share all of its points, and each gets at least one. Just the points in or on an earlier part are dropped.
- No report is begun if an apartment is too wide, or if a row has a landmark's name and isn't near it, and those two checks refuse nothing else. A grade clashes just if its target already has that label or that threshold.
- If its counts are right, an ordinary run promises no grade until the landmark's last row is finished, and from then on just the highest grade that the view meets. So a later run agrees, and neither adding buildings nor a greater `--early` raises a grade on any date.
- In an ordinary run, "labeled", "from", "until" and "then" give just those grades and dates. Each fall is recorded once for the timeline, and says "drops" or "loses" just on an "until" date.

This is only tested:
- An ordinary run prints what `--plain` does, on small cities and on random sites that are full of grazing lines. That can't catch a slip in the code that they share, such as reading targets and buildings, or placing the points, so those have tests of their own.
- The points are shared by size and spread evenly, and a share is near the area's on seas and skylines of up to 120 parts.
- Files and options are read rightly, and each refusal names the right row. Ditto marks, and near misses of a landmark's name, are refused.
- Names, counts, shares and due dates are written rightly, and in the right order. So are the grades that `--plain` gives.

An ordinary run also checks each view before it prints it, and stops if the counts are impossible, if the timeline is out of order or ever rises, or if the blame doesn't match what's hidden.

## For programmers
[SPEC.md](SPEC.md) is the owner's brief, and [NOTES.md](NOTES.md) has the rules that must always hold and the finer ones that aren't here. A change has to pass `stet prove --thorough` and `stet test --thorough --scripts`. `stet prove --list-claims` gives the exact claims, including those about the fast version's shortcuts.

- src/main.stet reads the files through src/input.stet. It reads an ordinary file of windows in pieces, on all cores, through src/skim.stet.
- src/rules.stet defines what's seen, and src/labels.stet judges the grades.
- src/plain.stet and src/wording.stet are the survey and the wording of `--plain`. They check src/fast.stet and src/report.stet, so keep them apart even where they look alike.
- A module's tests are beside it. The tests of the whole command are in src/main.tests and src/command/, with a file for each topic.
- The scripts in test/ run the built program. `slow/coast.sh tmp/viewcheck` makes the city of 100,000 apartments and times it.

The fast survey takes up to 32 neighboring apartments together:
1. A target's points are sorted into patches of 16, by how they look from the tower (src/patches.stet).
2. A bound on all the lines to a patch finds the boxes near them (src/city.stet), and settles most windows untested (src/beam.stet).
3. Each other window's 16 lines are tested against a box at once (src/shadow.stet). A line that's too close to call goes to exact integer arithmetic (src/geometry.stet).
4. The boxes go up in order of date (src/sector.stet), and the points that they hide are counted for all the apartments at once (src/tally.stet).

The margins for rounding in steps 2 and 3 are only tested, on boxes and points that are a centimeter from changing an answer. `stet test` says that the comparison with the plain survey never takes two paths. Both are panics, which are proved not to happen.
