# Reviews

## 2027-01-09, at 427740f

### What I tried
- 8,700 random small sites against a separate model of the whole report, and 5,800 larger ones against `--plain`. They ran from centimeters to thousands of kilometers, with grazing lines, parts, grades, unbuilt landmarks, month ends and `--early`. Every report matched. Only AVX-512 was tried.
- Empty, cut, doubled and swapped files, odd numbers, dates and names, bad values of `--early`, pipes, links, a full disk, and a file of windows replaced during a run. Each was read rightly or refused.
- The city of 100,000 apartments: doubled, sorted by floor, with random dates, with a skyline of 500 parts, and a little of it with a million points. No run took over 4 seconds.
- Printed shares against the true share of the area, which found the bug below.

### Bug: labels are wrong much further from the threshold than README.md allows, above all for a target in many parts
README.md says that the points are spread evenly, and that a view "within about one percentage point of the threshold" can gain or lose its label when `--points` changes. With the default points, views 7 percentage points away do, with no warning.

Here is one flat sea, 5 km by 2 km, entered as N equal strips that don't overlap, behind a low mall:

    try() {  # N, the window's height, the threshold, and any options
      printf 'apartment,x,y,z,facing\nA,0,0,%s,0\n' "$2" > w.csv
      printf 'building,x,y,width,depth,bearing,base,top,completion\nMall,0,100,2000,10,0,0,20,\n' > b.csv
      awk -v n="$1" -v t="$3" 'BEGIN {
        print "target,x,y,width,depth,bearing,base,top,label,threshold"
        for (i = 0; i < n; i++) print "Sea," 5000 / n * (i + 0.5) - 2500 ",2000," 5000 / n ",2000,0,0,0,Sea view," t
      }' > t.csv
      shift 3
      tmp/main w.csv t.csv b.csv "$@"
    }

From height z, the mall hides the sea out to y = 0.1 + 104.9 z / (z - 20), and the sea runs from y = 1000 to 3000. That gives the right answers. The program gives them too, to 0.1, with N = 1 or with `--points 1000000`.

| Run | Right answer | The program printed |
|-|-|-|
| `try 100 20.74 10` | 3.0%, no label | 10.0%, labeled "Sea view" |
| `try 50 20.74 5` | 3.0%, no label | 5.0%, labeled "Sea view" |
| `try 50 20.86 20` | 22.8%, labeled "Sea view" | 15.0%, no label |

Over 90 window heights, the worst error was 0.1 percentage points for one part, 1.4 for 10 parts, 2.7 for 25, 7.7 for 50, 9.8 for 100 and 49 for 500.

The project's own city shows it too (`awk -v towers=5000 -v apartments=100000 -v parts=50 -f test/coast.awk`, with `--on 2027-01-09`). Against `--points 100000`, 3,321 apartments' shares of the sea are off by more than 2 percentage points, and the worst by 6.2. Tower 850 flat 2901 shows 20.2% and so meets the threshold of 20, but it sees 17.4%. Even with the sea as one box (`-v parts=0`), 278 are off by more than 2: Tower 4412 flat 7701 shows 20.0%, and sees 16.8%.

The counts of sight lines are right, and the points are where the ticket on parts (df0fb14) says to put them. That ticket names a sea of 50 parts as a size to support.

### For the owner to decide
These follow README.md or NOTES.md, so they aren't bugs. I saw each one, and each could mislead a resident with no warning.
1. **A slip in a landmark's name labels it before it's built.** With the target "Creek Tower" and the building "Creek tower", due 2033-06-30, the line reads `labeled "Tower view" until 2033-06-30`, where "from" is meant. An invisible direction mark after one of the names does the same.
2. **No row with a landmark's name hides it, however far from the target that row is.** A window behind a 40 m wing named "Creek Tower", 2 km from the tower, gets 100% and the label. If the wing has another name, it gets 0%.
3. **Two towers' apartments with one name are still merged within 75 m.** "101" facing inland and "101" facing the sea, 70 m apart, are one apartment with "Sea view".
4. **The earth is flat.** A window 2 m up gets 100% of a sea 25 to 35 km away, though its horizon is at about 5 km.
5. **Rounding can open a seam.** Two walls 20.01 m wide, centered at x = -10.005 and 10.005, meet at x = 0. A window at x = 0 sees 100% of a mast with no width straight behind them. A target with some width would gain very little.
6. **`--early` can remove a landmark's label altogether** (the open question in NOTES.md). With the landmark due 2030-06-30 and a neighbor in the way due 2031-01-31, "from 2030-06-30 until 2031-01-31" becomes "no label" with `--early 12`. That errs on the safe side.

README.md doesn't cover one more: if `--grades` is given twice, the first file is ignored without a word, as with any repeated option.

## 2027-01-09, second review, at 9db5997

I found no new bug. The one above is still open, and it reaches further than that review showed.

### What I tried
- 9,200 random sites against `--plain`, each with AVX-512 and with AVX2 (`--no-avx512`). They had up to 150 windows in an apartment, 4,500 boxes, towers of stacked and turned boxes, boxes that share names, shuffled rows, targets around the windows, and `--names` on both sides of 32. Every report matched. A processor without AVX2 wasn't tried.
- 10,000 files of windows, most with a stray byte or cut short, often where the quick reader's first piece ends. From a file and from a pipe with `--plain`, each gave the same report or the same refusal.
- Spreadsheet habits (CR line ends, UTF-16, empty rows, "N/A", "1,500", "50%"), today's date in several time zones, a slow reader, a closed or non-blocking output, and a limit on the output's size. Each was handled rightly or refused.
- The city of 100,000 apartments with other shapes: a canal through it, a sea all around it, distant mountains, 200,000 villas with one name, and a whole tower as one apartment. Each took under 6 seconds, and 100 landmarks took 17. The one slow case is item 12 below.

### More on the open bug: it affects heights too
The cases above are all flat seas. Here is an upright skyline, 2 km wide and 200 m tall, in 100 equal parts, behind a wall:

    try() {  # the rows of the windows, targets and buildings, and any options
      printf "apartment,x,y,z,facing\n$1\n" > w.csv
      printf "target,x,y,width,depth,bearing,base,top,label,threshold\n$2\n" > t.csv
      printf "building,x,y,width,depth,bearing,base,top,completion\n$3\n" > b.csv
      shift 3
      tmp/main w.csv t.csv b.csv --on 2027-01-09 "$@"
    }
    skyline=$(seq -990 20 990 | sed 's/.*/Skyline,&,2000,20,0,0,0,200,Skyline view,35/')
    try A,0,0,50,0 "$skyline" Wall,0,1000,4000,0,0,0,99,

The line from 50 m over the wall's top at 99 m reaches the skyline at 148 m, so the right answer is 26.0% and no label. The program gives that, to 0.1, with one part or with `--points 1000000`. As it stands, it prints **40.0%, labeled "Skyline view"**. Over 75 heights of the wall, the worst error was 1.0 percentage points for 10 parts, 9.0 for 50 and 14.0 for 100.

### For the owner to decide
These go on from the list above, and aren't bugs either. I saw each one, and none gives a warning. The commands use this review's `try`.

7. **Sight lines pass under a building whose `base` is its ground level.** README.md suggests measuring heights from the sea, but only NOTES.md says that there's no terrain. A beachfront hotel on land 4 m up leaves 12.7% and "Sea view" to a window that it wholly blocks. With a base of 0, that's 0%.

       try A,0,0,10,0 'Sea,0,1550,2000,2000,0,0,0,Sea view,10' Hotel,0,500,2000,40,0,4,100,

8. **An off-plan apartment is labeled for a view that's gone before anyone can move in.** Its own tower is due in 2031, and its line reads `labeled "Sea view" until 2029-01-31`, with no "from".

       try A,0,20,50,0 'Sea,0,2000,2000,1000,0,0,0,Sea view,50' \
         'Own,0,0,40,40,0,0,100,2031-06-30\nNeighbor,0,100,200,40,0,0,100,2029-01-31'

9. **Flat parts whose heights differ at all are counted twice where they overlap,** as a marina and the sea might be. With the second part 1 cm up, this gives 66.7% and the label. With both at 0, it gives 50.0% and none.

       try A,0,0,50,0 \
         'Sea,0,2000,2000,1000,0,0,0,Sea view,60\nSea,-500,2000,1000,1000,0,0.01,0.01,Sea view,60' \
         Wall,500,100,1000,10,0,0,100,

10. **"A few centimeters of thickness" isn't always enough for a slanting part.** The last ticket closed that question on the strength of this advice. Below, the second part repeats half of the first, so its 334 points should all be dropped. At 3 cm thick, 35 remain, which gives 52.4% and the label. At 20 cm, it gives 50.0% and none. Over bearings from 1 to 89, the most that remained was 86 at 2 cm, 35 at 3 cm, 30 at 5 cm, 9 at 10 cm and 5 at 20 cm.

        try A,0,0,50,0 \
          'Screen,0,1000,400,0.03,44,0,100,Screen view,52\nScreen,71.93,930.53,200,0.03,44,0,100,Screen view,52' \
          Wall,-100,100,200,10,0,0,200,

11. **Two ditto marks in an ignored column drop the rows between them.** In a hand-typed buildings file whose last column is `notes`, a lone `"` on rows 1 and 3 is valid CSV for one long note. The wall on row 2 vanished, and 0% became 100% and "Sea view".
12. **Towers entered floor by floor are slow,** which README.md doesn't mention. With each of the city's boxes cut into floors of 3.5 m (125,631 rows), the same report takes 17 seconds in place of 2. With each floor also turned 1.2 degrees, it takes 38 seconds, or 60 with AVX2.
