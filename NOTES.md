# Notes

## Open questions about the spec
1. Is it right to refuse ditto marks in three or more columns? With `",","` on two rows, the second row vanishes, though no one cell has enough commas for a row. The ticket says that such cells are read as before, but also that ditto marks never make a row vanish (rule 10). The program keeps rule 10. It refuses a cell with a line break if both its quotes stand alone between commas or line ends, and two lines of its row each have enough commas for a row.

## Rules that must always hold
1. The counts of clear sight lines are exactly those of the plain version, with any `--early`.
2. Adding a building never improves a view or raises a grade on any date, though a lower grade may start sooner.
3. A window never sees behind its own wall.
4. For every date from the report's on, a line promises just the highest grade that the view then meets, never by rounding, and none before its landmark is finished, whatever `--early` is. A run on any later date, with the same `--early`, agrees.
5. The share that the timeline gives for a date is the share that a run on that date gives, with the same `--early`.
6. A building is named only if it hides something that's lost, and every such building is named.
7. No report is printed if any apartment is too wide, whatever the order of the rows, from a file or a pipe, with or without `--plain`.
8. Nothing is counted twice: no point that's counted lies in or on an earlier part of its target.
9. A greater `--early` never gives an apartment more clear sight lines, or a higher grade, on any date.
10. Ditto marks in a column never make a row vanish without a word.
11. A window never sees a target through a building row that isn't near that target.

## Other rules
- A line that only touches a box is blocked, so nothing is seen through the seam between two boxes. Rounding to centimeters can open a seam, unless the boxes overlap a little.
- A point that's level with a window's wall, or less than about 10 cm in front of it, counts as behind it. Rounding to centimeters puts that limit between 8 and 11 cm.
- There is no terrain, haze or curve of the earth. Only boxes and the window's own wall hide anything.
- A box appears whole on its completion date, or `--early` months before it, and nothing is ever demolished. To see the city without a building, take out its rows.
- An apartment is reported whether or not its own tower is finished.
- The date after "until" is the first on which that grade isn't held.
- The timeline lists every fall in a count, however small, and whether or not a grade is at stake.
- When two windows lose a point on different dates, the timeline blames only the later building.
- Apartments and targets come in the order of their first rows. Buildings that hide equal shares are in the byte order of their names.
- Names are compared exactly, after the spaces and line breaks around them are dropped, no-break spaces included. Invisible marks still count. Names can't be blank or hold control characters.
- A building's name is refused if it's nearly any target's, even if it's exactly another's. Two buildings, two targets or two apartments may have names that are nearly the same. A missing space is a difference in spaces, letter case is Unicode's (so ß is SS), and invisible marks are its default ignorable characters. An accent that's typed as a separate character makes a different name.
- Thresholds are compared as numbers, so 25 and 25.0 are the same. A row of the grades file that only repeats the target's own label and threshold is refused too. Different targets may share a label.
- A part that loses all its points to earlier parts isn't an error, and a building row can still be near it.
- Columns may come in any order, and extra ones are ignored. Every column that README.md lists has to be there just once.
- A cell that's refused for a stray quote may be in the header, and its line break may be a lone CR. The message names the line on which that cell starts.
- Coordinates are within 10,000 km of 0, and widths and depths at most 100 km, so that the arithmetic is exact.
