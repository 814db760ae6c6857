# Notes

## Open questions about the spec
None.

## Rules that must always hold
1. The counts of clear sight lines are exactly those of the plain version.
2. Adding a building never improves a view, and never makes a label start sooner or end later.
3. A window never sees behind its own wall.
4. A label is promised for just those dates, from the report's on, when its landmark is finished and the view meets the firm's threshold, and never by rounding. A run on any later date agrees.
5. The share that the timeline gives for a date is the share that a run on that date gives.
6. A building is named only if it hides something that's lost, and every such building is named.
7. No report is printed if any apartment is too wide, whatever the order of the rows, from a file or a pipe, with or without `--plain`.

## Other rules
- A line that only touches a box is blocked, so nothing is seen through the seam between two boxes. Rounding to centimeters can open a seam, unless the boxes overlap a little.
- A point that's level with a window's wall, or less than about 10 cm in front of it, counts as behind it. Rounding to centimeters puts that limit between 8 and 11 cm.
- There is no terrain, haze or curve of the earth. Only boxes and the window's own wall hide anything.
- A box appears whole on its completion date, and nothing is ever demolished. To see the city without a building, take out its rows.
- An apartment is reported whether or not its own tower is finished.
- The date after "until" is the first on which the label isn't earned.
- The timeline lists every fall in a count, however small, and whether or not a label is at stake.
- When two windows lose a point on different dates, the timeline blames only the later building.
- Apartments come in the order of their first rows, and targets in the order of theirs. Buildings that hide equal shares are in the byte order of their names.
- Names are compared exactly, after the spaces and line breaks around them are dropped, no-break spaces included. Invisible marks still count. Names can't be blank or hold control characters, and no two targets share one.
- Columns may come in any order, and extra ones are ignored. Every column that README.md lists has to be there just once.
- Coordinates are within 10,000 km of 0, and widths and depths at most 100 km, so that the arithmetic is exact.
