# viewcheck

Tests sight lines from every window to every landmark against the surrounding towers. It prints how much of each target every apartment sees, names the buildings in the way, and lists the views that construction will take away.

    stet build -o tmp/viewcheck
    tmp/viewcheck example/windows.csv example/targets.csv example/buildings.csv --on 2027-01-08

Here is part of what that prints. [example/report.txt](example/report.txt) has all of it.

    Harbor House 3101
      Sea: 92.8% visible (928 of 1000 sight lines), labeled "Sea view"
        hidden by Pearl Tower (7.2%)
      Fireworks: 100.0% visible (1000 of 1000 sight lines), labeled "Fireworks view" until 2031-01-31

    Views that will be lost

    2029-09-30
      Harbor House 3101: Sea falls from 92.8% to 52.5%, hidden by Coral Heights (40.3%)

Each target is a set of points, spread evenly through its area. An apartment sees a point if any of its windows has a clear line to it, and the point counts once. Shares are of the whole target, and are rounded down. Two buildings may hide the same points, so their shares can add up to more than what's lost.

**The threshold is judged on the target's points,** which only estimate its area. So a view that's within a few percentage points of the threshold can get the wrong label. These are the worst errors in the 100,000-apartment city (see [Speed](#speed)), in percentage points, against a run with `--points 100000`. Another site's could be greater.

| Target | Default points | `--points 10000` |
|-|-|-|
| A sea in one box | 3.4 | 0.9 |
| A sea in 50 parts | 1.2 | 1.2 |
| A tower | 2.0 | 0.8 |
| Fireworks | 3.6 | 1.5 |

With the default points, 4% of the apartments were more than one percentage point off for the one-box sea. **Fewer than 200 points a part can be far worse.** With `--points 1000`, a skyline in 100 parts shows 40.0% where 26.0% can be seen. The default averages fewer than 200 a part only for a target of more than 5000 parts.

| Option | Meaning |
|-|-|
| `--grades FILE` | More labels for the targets, each with its own threshold |
| `--on DATE` | Report on this date, and not today |
| `--early N` | Count each building from N months before its completion, in whole months from 0 to 120. The default is 0 |
| `--points N` | Points in each target, which its parts share, up to a million. By default a target gets 200 for each of its rows, but at least 1000 and at most a million |
| `--names N` | How many buildings to name on a line, worst first. The default is 5, and the rest are counted |
| `--span N` | How far apart an apartment's windows may be in `x`, in `y` or in `z`, in whole meters from 1 to 20,000,000. The default is 75 |
| `--plain` | Use the plain version, which has its own reader, survey and wording. It prints the same, is thousands of times slower, and keeps the timeline in memory as text |

An option that takes a value is refused if it's given twice, so put all the grades in one file.

It exits with 2 for bad input, before it prints any of the report, and with 3 if it can't write, or 141 if its reader has gone.

## The files
They're CSV in UTF-8, with a header. Lengths are in meters, and are rounded to centimeters. `x` is east and `y` is north on any flat map grid (not latitude and longitude), and all heights are from one level, such as the sea's. Angles are compass degrees: 0 is north and 90 is east.

- **Windows** have `apartment,x,y,z,facing`, with a row for each window. **Give each apartment a name of its own,** such as "Harbor House 402". If two windows with one name differ by more than 75 m (or `--span`) in `x`, in `y` or in `z`, the file is refused, and the message names the first such apartment. Same-named apartments within that limit are still merged, even in different towers. Lines start 10 cm outside the glass, so a window that's further than that inside its tower's box is hidden by that tower.
- **Buildings** have `building,x,y,width,depth,bearing,base,top,completion`. A box is centered on `x,y`, with its depth along `bearing`. It blocks from its completion date on (or sooner, with `--early`), or always if that's blank. Rows with the same name are parts of one building.
- **Targets** have `target,x,y,width,depth,bearing,base,top,label,threshold`. The area is a box too, and may be flat, like the sea. Rows with the same name are parts of one target. An apartment gets `label` if it sees at least `threshold` percent, unless it earns a higher grade. If a landmark is also among the buildings, give it the same name in both files, so that it won't hide itself, and isn't labeled before it's built.
- **Grades** are optional, and have `target,label,threshold`. Each row adds a grade to a target, in any order.

**Don't use ditto marks.** In CSV, two lone quotes make one cell of everything between them. So in any column of any file, a cell is refused if it has both a line break and enough commas for a row, which is at least one fewer than the header has columns. Ditto marks in several columns are refused too. Other quoted cells may have line breaks or commas.

## A bent coast, with grades
One box around a bent coast would cover land too, so [example/bent-coast.csv](example/bent-coast.csv) has one for each stretch:

    target,x,y,width,depth,bearing,base,top,label,threshold
    Sea,0,2000,6000,2000,0,0,0,Sea view,50
    Sea,2500,-500,2000,5000,20,0,0,Sea view,50

"Sea view" is one grade, and [example/grades.csv](example/grades.csv) adds three:

    target,label,threshold
    Sea,Full sea view,80
    Sea,Partial sea view,25
    Sea,Sea glimpse,10

Here is part of [the report](example/graded-report.txt), after its command:

    tmp/viewcheck example/windows.csv example/bent-coast.csv example/buildings.csv --grades example/grades.csv --on 2027-01-08

    Harbor House 3101
      Sea: 97.2% visible (934 of 960 sight lines), labeled "Full sea view" until 2031-01-31, then "Sea view"
        hidden by Pearl Tower (2.7%)

    2031-01-31
      Harbor House 3101: Sea falls from 81.0% to 77.5%, hidden by Falcon Gate (3.5%), and drops from "Full sea view" to "Sea view"

**Parts.** A target is reported once, in the place of its first row, and its rows have to agree on `label` and `threshold`. Each part gets one of the target's points, so there can't be fewer points than parts. The rest are shared by size, which is the product of the two greatest of a part's width, depth and height. If all the sizes are 0, they count as equal. Shares are rounded down, and the points left over go to the largest remainders, with ties to the earlier row.

Parts may overlap. A point that's in or on an earlier part is dropped, which is why 960 of the 1000 remain above. Points are whole centimeters, so they mostly miss a slanting part that has no width or no depth. **Give such a part a few centimeters of thickness** if a later one overlaps it.

**Grades.** On any date an apartment holds just the grade with the highest threshold that its view meets. Its line gives each one that it will hold, in turn, and if the last has an "until", none follows it. On each "until" date, the timeline says "and drops from", or "and loses" if no grade is left. It's bad input if a grade names no known target, or if two of a target's grades share a label or a threshold.

## Landmarks that aren't built yet
A target's due date is the latest completion among the building rows with its name. Until then, every apartment's line for it says so:

    Creek Tower (due 2033-06-30): 100.0% visible (1000 of 1000 sight lines), labeled "Tower view" from 2033-06-30

The counts, and what hides the rest, are for the report's date. The first grade is judged on the due date, with all the buildings that stand by then, including those completed that day. So a view that's clear today has no label if it will be lost first. The timeline lists its falls as usual, and says "and drops" or "and loses" only on a date after "until".

**Spell its name the same in both files.** If a building's name and a target's differ only in letter case, spaces of any kind or invisible marks, the buildings file is refused. **Other misspellings aren't caught,** such as "Creek Towr" or "Creek-Tower". That building then hides its own target, which is labeled until it's built, and not from then.

**Only rows near a landmark may have its name.** A row is near if its center is in or on the outline of any of the target's parts on the map, widened by 200 m on all four sides. Heights and dates don't matter. Any other row with that name is refused, so give it another. **A nearer row still never hides its landmark,** even from a window that's right behind it.

**Name a later annex separately.** If it has the landmark's name, it delays the label until it's finished too.

## Safer dates, with `--early`
A tower reaches its full height a year or more before its completion date, so the usual "until" dates are too hopeful. Use `--early` to give residents a safer date, without editing the buildings file. With `--early 12`, the first example has:

    Views on 2027-01-08, with construction 12 months early

      Fireworks: 100.0% visible (1000 of 1000 sight lines), labeled "Fireworks view" until 2030-01-31

Each row goes up that many months before its completion, on the same day of the month, or on that month's last day if it has no such day. If that's on or before the report's date, it already stands. The counts, the buildings named, each "until" and the timeline follow those dates, and the report's own date stays.

**A landmark's due date doesn't move.** It hides other targets from the earlier date, but no label for it starts until it's really finished. So a view of it has no label if a neighbor now rises in the way by then.

## Speed
On four cores with AVX-512, a city of 100,000 apartments with one to six windows each, 5 targets and 10,000 boxes takes about 1 second and 31 MB, for a report of 140 MB. With only AVX2 it takes about 2.5 seconds. `slow/coast.sh tmp/main` makes that city and times it, and then again with a sea of 50 parts and four grades, whose 10,000 points make it take about twice as long.

What does take time is a sea that's seen across much of the city. With 1000 points, one that bends around the city's end takes about twice as long, and 80 MB, though one box around it all takes five times as long. Each point is also tested once against the earlier parts, which takes 5 to 10 seconds for 10,000 parts and their million points.

**List the windows tower by tower.** Apartments that follow each other in one tower share most of their work, and a city in random order takes about eight times as long. If every tower uses the same names, so that each "apartment" has windows all over the city, the file is refused. With `--span` raised to allow that, it takes over a minute and 1 GB.

Up to 32 neighboring apartments are surveyed together (src/fast.stet):
1. A target's points are sorted into patches of 16, by how they look from the tower (src/patches.stet).
2. A bound on all the lines to a patch finds the boxes near them (src/city.stet), and settles most windows untested (src/beam.stet).
3. Each other window's 16 lines are tested against a box at once (src/shadow.stet). A line that's too close to call goes to exact integer arithmetic (src/geometry.stet).
4. The boxes go up in order of date (src/sector.stet), and the points that they hide are counted for all the apartments at once (src/tally.stet).

An ordinary file of windows is read in pieces, on all cores (src/skim.stet). A pipe, or a file with anything odd in it, such as a quote inside a name, is read whole, which takes more time and memory.

## What's proved, and what's tested
The proofs hold for every input, but three gaps apply to all of them:
- **The counts are proved only for `--plain`.** An ordinary run uses the fast survey, which is tested against it. So a rule about counts, or one that needs them to be right, rests on those tests in an ordinary run.
- **They're about a target's points, and not its area.** Nothing proves that the share of the points is near the share of the area. It can be a few percentage points off, and far more with too few points.
- **They start after the files are read, and stop before the numbers are printed.** Reading rows and options, matching rows to their apartments and targets, and writing out names, counts, shares and "(due …)" are only tested. So is putting the report's lines in order, under the right apartment or date.

Proved about sight lines and counts:
- A box blocks a line just if they share a point. That covers every place on the line that's a fraction of its length, in whole numbers up to 2^53.
- A sight line starts in front of its window's wall, at the window's height, and at most 10 cm from the window in `x` and in `y`. No clear line goes behind that wall.
- A box rises just `--early` months before its completion, on the same day or that month's last. Its completion date doesn't change.
- `--plain` counts just the points that an apartment sees past the buildings that stand on the report's date. Its timeline gives the right count for every later date. src/rules.stet defines what's seen.
- `--plain` finds just the buildings that hide something, each once, with the right count and worst first.
- Neither adding buildings nor a greater `--early` ever raises a count, today or later.
- A target's parts share all of its points, and each gets at least one. Of the points that they spread, just those in or on an earlier part are dropped. The default number of points, sharing by size, and spreading each part's share are only tested.
- An apartment is too wide just if two of its windows differ by more than `--span`, and then neither version begins a report. Naming the first such apartment is only tested.
- No report is begun if a building row has a target's name and isn't near any of that target's parts, and the check refuses nothing else. Which row it names is only tested.

Proved about labels:
- A grade is refused just if its target already has one with that label or that threshold. Otherwise it's kept, with all the others.
- In both versions, a target's due date is the latest completion among the building rows with its name, if that's still to come.
- If its counts are right, an ordinary run promises no grade until the landmark is finished. For every date from then on, it promises just the highest grade that the view meets. So a run on any later date agrees, and neither adding buildings nor a greater `--early` raises a grade on any date.
- Each grade on a line is lower than the one before. There's an "until" for just the falls after the due date that cross a threshold.
- The words "no label", "labeled", "from", "until" and "then" give just those grades and dates.
- Each fall is recorded once for the timeline, with the shares before and after it. It says "drops" or "loses" just if it's on an "until" date, and then names the highest grades that those two shares meet.

The last four are proved for an ordinary run. `--plain` judges and words grades in its own way, which is only tested.

Proved about the fast version's shortcuts:
- Extending a tower down through its podium blocks no line more, and none fewer.
- Windows, apartments' names and the timeline's records are packed to save memory, and come back as they went in.
- Every building and every coming date gets a number, which gives it back, and the numbers are in order.
- The quick reader's trick for eight digits at once gives their number.

Only tested:
- The fast survey gives the plain one's counts, names and dates. It's compared on random sites full of grazing lines, for single apartments and for groups. The rules about added buildings, walls and the timeline are also tested on it directly. `stet test` says that the comparison never takes two paths: both are panics, which are proved not to happen.
- An ordinary run prints what `--plain` does, on random sites and on small cities, with and without parts, grades and `--early`.
- That comparison can't catch a slip in the code that the two share. They share the exact geometry, the test of an apartment's width, the rounding of shares, the conversion of meters and degrees, the reading and checking of names, targets, grades and buildings, the dates on which boxes rise, and the number, sharing, spreading and dropping of points. So the sharing and dropping are also compared with a slow model, and `--early` with a run on a file whose dates are edited.
- What the whole command prints about labels and grades, on random landmarks of several parts. Each year's report is checked against every later year's, and a timeline with `--early` against later runs and against fewer months.
- That a share is near the share of the area, on seas and skylines of up to 120 parts that are hidden up to a straight edge.
- The refusal of a slip in a landmark's name, on names in four scripts with random capitals, spaces and invisible marks.
- That ditto marks never make a row vanish, in each column of all four files, and in three columns at once.
- The refusal of wide apartments, on random ones at the span or a centimeter past it, in any order.
- The fast survey's margins for rounding, in src/beam.stet and src/shadow.stet. They're tried, at distances up to thousands of kilometers, on boxes and points that are a centimeter from changing an answer.
- Reading the files, turning degrees into directions, spreading the points and the rest of the report's wording. The quick reader is compared with the CSV library.

An ordinary run also checks each view before printing it, and stops if a check fails. The visible points are no more than those in front of the walls, which are no more than the target's. The timeline is in order of date, and its counts only fall. Some building is blamed exactly when a point in front of the walls is hidden.
