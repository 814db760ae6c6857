# Reviews

## 2027-01-09, at 427740f

### What I tried
- 8,700 random small sites against a separate model of the whole report, and 5,800 larger ones against `--plain`. They ran from centimeters to thousands of kilometers, with grazing lines, parts, grades, unbuilt landmarks, month ends and `--early`. Every report matched. Only AVX-512 was tried.
- Empty, cut, doubled and swapped files, odd numbers, dates and names, bad values of `--early`, pipes, links, a full disk, and a file of windows replaced during a run. Each was read rightly or refused.
- The city of 100,000 apartments: doubled, sorted by floor, with random dates, with a skyline of 500 parts, and a little of it with a million points. No run took over 4 seconds.
- Printed shares against the true share of the area, which found the bug below.

### Bug: labels are wrong much further from the threshold than README.md allows, above all for a target in many parts
README.md says that the points are spread evenly, and that a view "within about one percentage point of the threshold" can gain or lose its label when `--points` changes. With the default points, views 7 percentage points away do, with no warning.

Here is one flat sea, 5 km by 2 km, entered as N equal strips that don't overlap, behind a low mall:

    try() {  # N, the window's height, the threshold, and any options
      printf 'apartment,x,y,z,facing\nA,0,0,%s,0\n' "$2" > w.csv
      printf 'building,x,y,width,depth,bearing,base,top,completion\nMall,0,100,2000,10,0,0,20,\n' > b.csv
      awk -v n="$1" -v t="$3" 'BEGIN {
        print "target,x,y,width,depth,bearing,base,top,label,threshold"
        for (i = 0; i < n; i++) print "Sea," 5000 / n * (i + 0.5) - 2500 ",2000," 5000 / n ",2000,0,0,0,Sea view," t
      }' > t.csv
      shift 3
      tmp/main w.csv t.csv b.csv "$@"
    }

From height z, the mall hides the sea out to y = 0.1 + 104.9 z / (z - 20), and the sea runs from y = 1000 to 3000. That gives the right answers. The program gives them too, to 0.1, with N = 1 or with `--points 1000000`.

| Run | Right answer | The program printed |
|-|-|-|
| `try 100 20.74 10` | 3.0%, no label | 10.0%, labeled "Sea view" |
| `try 50 20.74 5` | 3.0%, no label | 5.0%, labeled "Sea view" |
| `try 50 20.86 20` | 22.8%, labeled "Sea view" | 15.0%, no label |

Over 90 window heights, the worst error was 0.1 percentage points for one part, 1.4 for 10 parts, 2.7 for 25, 7.7 for 50, 9.8 for 100 and 49 for 500.

The project's own city shows it too (`awk -v towers=5000 -v apartments=100000 -v parts=50 -f test/coast.awk`, with `--on 2027-01-09`). Against `--points 100000`, 3,321 apartments' shares of the sea are off by more than 2 percentage points, and the worst by 6.2. Tower 850 flat 2901 shows 20.2% and so meets the threshold of 20, but it sees 17.4%. Even with the sea as one box (`-v parts=0`), 278 are off by more than 2: Tower 4412 flat 7701 shows 20.0%, and sees 16.8%.

The counts of sight lines are right, and the points are where the ticket on parts (df0fb14) says to put them. That ticket names a sea of 50 parts as a size to support.

### For the owner to decide
These follow README.md or NOTES.md, so they aren't bugs. I saw each one, and each could mislead a resident with no warning.
1. **A slip in a landmark's name labels it before it's built.** With the target "Creek Tower" and the building "Creek tower", due 2033-06-30, the line reads `labeled "Tower view" until 2033-06-30`, where "from" is meant. An invisible direction mark after one of the names does the same.
2. **No row with a landmark's name hides it, however far from the target that row is.** A window behind a 40 m wing named "Creek Tower", 2 km from the tower, gets 100% and the label. If the wing has another name, it gets 0%.
3. **Two towers' apartments with one name are still merged within 75 m.** "101" facing inland and "101" facing the sea, 70 m apart, are one apartment with "Sea view".
4. **The earth is flat.** A window 2 m up gets 100% of a sea 25 to 35 km away, though its horizon is at about 5 km.
5. **Rounding can open a seam.** Two walls 20.01 m wide, centered at x = -10.005 and 10.005, meet at x = 0. A window at x = 0 sees 100% of a mast with no width straight behind them. A target with some width would gain very little.
6. **`--early` can remove a landmark's label altogether** (the open question in NOTES.md). With the landmark due 2030-06-30 and a neighbor in the way due 2031-01-31, "from 2030-06-30 until 2031-01-31" becomes "no label" with `--early 12`. That errs on the safe side.

README.md doesn't cover one more: if `--grades` is given twice, the first file is ignored without a word, as with any repeated option.
