# viewcheck

Tests sight lines from every window to every landmark against the surrounding towers. It prints how much of each target every apartment sees, names the buildings in the way, and lists the views that construction will take away.

    stet build -o tmp/viewcheck
    tmp/viewcheck example/windows.csv example/targets.csv example/buildings.csv --on 2027-01-08

Here is part of what that prints. [example/report.txt](example/report.txt) has all of it.

    Harbor House 3101
      Sea: 92.8% visible (928 of 1000 sight lines), labeled "Sea view"
        hidden by Pearl Tower (7.2%)
      Fireworks: 100.0% visible (1000 of 1000 sight lines), labeled "Fireworks view" until 2031-01-31

    Views that will be lost

    2029-09-30
      Harbor House 3101: Sea falls from 92.8% to 52.5%, hidden by Coral Heights (40.3%)

Each target is a set of points, spread evenly through its area. An apartment sees a point if any of its windows has a clear line to it, and the point counts once. Shares are of the whole target, and are rounded down. Two buildings may hide the same points, so their shares can add up to more than what's lost.

| Option | Meaning |
|-|-|
| `--on DATE` | Report on this date, and not today |
| `--points N` | Points in each target, up to a million. The default is 1000 |
| `--names N` | How many buildings to name on a line, worst first. The default is 5, and the rest are counted |
| `--plain` | Use the plain version, which prints the same and is thousands of times slower |

It exits with 2 for bad input, before it prints any of the report, and with 3 if it can't write.

## The three files
They're CSV in UTF-8, with a header. Lengths are in meters, and are rounded to centimeters. `x` is east and `y` is north on any flat map grid (not latitude and longitude), and all heights are from one level, such as the sea's. Angles are compass degrees: 0 is north and 90 is east.

- **Windows** have `apartment,x,y,z,facing`, with a row for each window. Lines start 10 cm outside the glass, so a window that's further than that inside its tower's box is hidden by that tower.
- **Buildings** have `building,x,y,width,depth,bearing,base,top,completion`. A box is centered on `x,y`, with its depth along `bearing`. It blocks from its completion date on, or always if that's blank. Rows with the same name are parts of one building.
- **Targets** have `target,x,y,width,depth,bearing,base,top,label,threshold`. The area is a box too, and may be flat, like the sea. An apartment gets `label` if it sees at least `threshold` percent. If a landmark is also among the buildings, give it the same name in both files, and it won't hide itself.

## Speed
Vector code rules out the boxes that are nowhere near a window's lines (src/fan.stet), and tests the rest against 64 lines at a time (src/bundle.stet). It leaves a line that's too close to call to exact integer arithmetic (src/geometry.stet).

On four cores with AVX-512, 100,000 apartments with two windows each, 5 targets and 10,000 boxes take 23 seconds and 100 MB. test/city.awk makes that city.

## What's proved, and what's tested
Proved, for every input:
- The exact test says that a box blocks a line if and only if they share a point, at any fraction of the line's length that's a ratio of whole numbers up to 2^53.
- In the plain version, adding buildings never raises a count, and no count is above the number of points in front of the apartment's walls. Each count in its timeline is the count for that date.
- Given the counts, an apartment gets a label if and only if it meets the threshold, and "until" is the first date in its timeline on which it doesn't.

Only tested:
- The vector version, which is the one that normally runs, gives the plain one's counts, names and dates. It's compared on random sites full of grazing lines, and on whole cities. The rules about added buildings, walls and the timeline are also tested on it directly.
- Which buildings stand on a date, which are named, and that the timeline misses no date.
- Reading the files, turning degrees into directions, spreading the points and wording the report.

Checked on every run: each view's timeline is in order of date, and its counts only fall.
