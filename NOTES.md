# Notes

## Rules that must always hold
1. The counts of clear sight lines are exactly those of the plain version, with any `--early`.
2. Neither adding a building nor a greater `--early` ever gives an apartment more clear sight lines, or a higher grade, on any date. A lower grade may start sooner.
3. A window never sees behind its own wall.
4. What a report says about any date from its own on, a run on that date confirms, with the same `--early`. The timeline gives that run's share. A line promises just the highest grade that the view then meets, never by rounding, and none before its landmark is finished, whatever `--early` is.
5. A building is named only if it hides something that's lost, and every such building is named.
6. No report is printed if any apartment is too wide, whatever the order of the rows, from a file or a pipe, with or without `--plain`.
7. Nothing is counted twice: no point that's counted lies in or on an earlier part of its target.
8. Ditto marks never make a row vanish without a word, whether they're in one column or, below the header, in several.
9. A window never sees a target through a building row that isn't near that target.

## Other rules
- A line that only touches a box is blocked, so nothing is seen through the seam between two boxes.
- A point that's level with a window's wall, or less than about 10 cm in front of it, counts as behind it. Rounding to centimeters puts that limit between 8 and 11 cm.
- Only boxes and the window's own wall hide anything. A box appears whole, and is never demolished, so to see the city without a building, take out its rows.
- The timeline lists every fall in a count, however small, and whether or not a grade is at stake. When two windows lose a point on different dates, it blames only the later building.
- Apartments and targets come in the order of their first rows. Buildings that hide equal shares are in the byte order of their names.
- Each part of a target gets one point, and the rest are shared by size, which is the product of the two greatest of a part's width, depth and height. If all the sizes are 0, they count as equal. Shares are rounded down, and the points left over go to the largest remainders, with ties to the earlier row.
- A part that loses all its points to earlier parts isn't an error, and a building row can still be near it.
- Names can't be blank or hold control characters. The spaces and line breaks around them are dropped, no-break spaces included, and then they're compared exactly, with any invisible marks.
- A building's name is refused if it's nearly any target's, even if it's exactly another's. Two buildings, two targets or two apartments may have names that are nearly the same. A missing space is a difference in spaces, letter case is Unicode's (so ß is SS), and invisible marks are its default ignorable characters.
- Thresholds are compared as numbers, so 25 and 25.0 are the same. A row of the grades file that only repeats the target's own label and threshold is refused too. Different targets may share a label.
- Columns may come in any order, and extra ones are ignored. Every column that README.md lists has to be there just once.
- Ditto marks in several columns are refused where a cell has a line break, both its quotes stand alone between commas or line ends, and two lines of its row each have enough commas for a row.
- A cell that's refused for a stray quote may be in the header, and its line break may be a lone CR. The message names the line on which that cell starts.
- Coordinates are within 10,000 km of 0, and widths and depths at most 100 km, so that the arithmetic is exact.
