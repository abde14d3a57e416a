# Reviews

## 2027-01-08, second review, of commit 4e7c67a

The code is the same as in the review below, whose findings aren't repeated. No report had a wrong figure, and nothing panicked. There are two more bugs, both in the roads' labels in the picture.

### What I tried
- The ticket's promise that old maps don't change: 700 random maps through this program and the one from before divisors (e67a721), as a study, with `--open` and with `--close`. Every report, picture, message and exit code was the same.
- 1,500 random towns of 1,000 to 3,000 commuters, each with two seeds and with its roads in reverse order, and 2,500 maps of parallel roads. No parallel road was blamed.
- Ten pictures in Chromium, including the textbook as a line, a square and an upright diamond. I also stepped four films through two loops there. Each panel always had just one caption, and a change's finding only showed once traffic had settled.
- Extreme counts, times, divisors, positions, seeds and paces, and names with invisible characters or leading dashes. Every picture was well-formed XML. With 2^56 commuters, I stopped `--open` after 30 s.
- A save that's cut short, which kept the earlier picture, and notes named as the picture by roundabout paths, which were left alone.
- A grid of 40 two-way roads with 600 groups: 17 s with 30,000 commuters, and 64 s with 120,000.

### Bugs, worst first

**1. Where two roads cross, each can get the other's label.** This is the textbook drawn as a square, with one more road:

    sed 's/Home: 0, 0/Home: 0, 4/; s/Mill: 3, 1.6/Mill: 4, 4/; s/Farm: 3, -1.6/Farm: 0, 0/; s/Work: 6, 0/Work: 4, 0/; $a road Old Road: Home -> Work: 90' maps/shortcut.map > tmp/square.map
    tmp/main tmp/square.map tmp/square.svg

- Right: a road's name and figures are on or beside that road, since nothing else on the map says which road is which. README.md allows overlaps in a cramped map, but this has four places far apart, and no label overlaps another.
- Seen in Chromium, in both panels: "Old Road, 0 cars · 90.00 min" is printed on the shortcut from Mill to Farm, and "The Shortcut" is printed on the old road from Home to Work. So the empty road reads "4,000 cars" on the left and "closed" on the right, and a class would take the wrong road for the one that's blamed.

**2. In settled traffic, the map shows an empty route as quicker than the one that's taken.**

    printf '%s\n' 'place Home: 0, 0' 'place Work: 6, 0' 'road Highway: Home -> Work: 10' 'road Lane: Home -> Work: 12 n' 'commuters Home -> Work: 4' > tmp/empty.map
    tmp/main tmp/empty.map tmp/empty.svg

- Right: rule 10 of NOTES.md says that the picture never does this. Lane is a whole route, and would take a driver 12 minutes.
- Seen: under "no driver can gain alone", Highway is labeled "4 cars · 10.00 min", and Lane "0 cars · 0.00 min". The list in the same panel gives Lane 12.00 min. It matters in towns of a few drivers, where one car makes a large difference. If rule 10 is only meant for the list, it should say so.

### Known gaps, for the owner to decide
- **Towns of thousands also get blame that depends on the order of the map's lines, with no warning.** README.md says that this is "mostly in towns of a few drivers". Of my 1,500 towns, 62 blamed a road. In 22 of those, reversing the road lines switched between blame and "No road is to blame", and none had the warning of luck. Their harm was 0.02 minutes at most. Should so small a harm be blamed without a warning?

      printf '%s\n' 'place Home: 0, 0' 'place Island: 3, 0' 'place Work: 6, 0' 'road West Bridge: Home -> Island: 15 + n/50' 'road East Bridge: Island -> Work: 5 + n/100' 'road West Ferry: Home -> Island: 30' 'road East Ferry: Island -> Work: 10' 'commuters Home -> Work: 2400' > tmp/island.map

  On the blackboard this has no paradox: the trip is 40 minutes with or without West Bridge. The program says "West Bridge does more harm than good", by under 0.01 minutes, because one driver stops short of a tie on the *other* bridge. With the ferries listed first, no road is to blame.
- **The dots can arrive sooner in the slower town.** README.md says that their speeds are only checked on the textbook map. Take three streets in a row of 6 minutes each, and a bypass of 20. The 18-minute trip takes a dot 3.5 s, and with a street closed, the 20-minute trip takes 3.2 s. Should a longer trip always look longer?
- **A mistyped folder for the picture costs the whole run.** The grid above worked for its full time, and then gave "no such file or folder", exit code 3 and no report. Should that be found first, or the report still be printed?

## 2027-01-08, of commit 795aa00

No report had a wrong figure or verdict, and nothing panicked. There are four bugs: one loses a file, and three are in how the picture shows text.

### What I tried
- 3,000 random towns with divisors, powers, ties and two-way roads, each as a study, with `--open` and with `--close`. A check in exact fractions, which tries every route, agreed with the printed routes, trips, averages, findings, warnings and exit codes. Only 24 of those studies blamed a road.
- 1,500 variations of the textbook map with three seeds each. None went from "No road is to blame" to blame without the warning of luck.
- About 50 odd formulas, counts and positions; every divisor from 1 to 45 at once; and names with markup, emoji, accents and 5,000 letters.
- Maps that were empty, cut short, doubled, piped in, or in CRLF or UTF-16. Pictures saved through links, to devices, and over a file that changed during the run.
- Large maps: 40 roads with 120,000 commuters (49 s), 180 roads with 2,000 (20 s), and the textbook with 4,000,000 (5 s, and 1.2 GB with `--per-morning 3`).
- Five pictures in Chromium, one of them in mid-film.

### Bugs, worst first
Each starts from maps/shortcut.map.

**1. A file that's saved under the picture's name during a run is destroyed.**

    sed 's/4000/4000000/; s|n/100|n/100000|' maps/shortcut.map > tmp/big.map
    tmp/main tmp/big.map tmp/out.svg &    # takes about 5 s
    sleep 1; echo "my notes" > tmp/out.svg; wait

- Right: the file is left alone, with exit code 2, as it is if it's there from the start. Rule 12 of NOTES.md says that saving never destroys a file that isn't a picture.
- Seen: exit code 0, no message, and the picture in place of the notes. The same happens if an earlier picture is replaced by a map during the run. It takes bad luck, but a large map runs for half a minute or more.

**2. With Hebrew or Arabic place names, the picture lists every route backward.**

    sed 's/Home/בית/; s/Work/עבודה/; s/Mill\( ->\|:\)/טחנה\1/; s/Farm\( ->\|:\)/חווה\1/' maps/shortcut.map > tmp/hebrew.map

- Right: the arrows lead from home to work, as they do on the map above the list (rule 1).
- Seen in Chromium: the names run from right to left, but the arrows still point right. So the first row reads as Work → Farm → Mill → Home, against every one-way road. A map can't mend that with a direction mark, which is refused as a control character.

**3. Names in capitals hide a route's number of drivers, and a title in capitals runs off the picture.**

    sed 's/Home/HAMMERSMITH/; s/Work/CANARY WHARF/; s/Mill\( ->\|:\)/WESTMINSTER\1/; s/Farm\( ->\|:\)/MONUMENT\1/' maps/shortcut.map > tmp/capitals.map

- Right: each listed route's name and drivers can be read. README.md allows overlaps in a cramped map, but this is the textbook's layout, and no name has over 12 letters.
- Seen in Chromium: in both panels, "CANARY WHARF" in the first row is printed over the count, so "4,000 drivers" can't be read.
- Likewise, `title WHY A NEW MOTORWAY MADE EVERY COMMUTER SLOWER: ECON 101, WEEK 4, WEDNESDAY GROUP` is cut by the picture's edge in its last word, with no "…".

**4. Two roads can have the same name in the picture.**

    sed 's/Farm Lane/Mill  Lane/' maps/shortcut.map > tmp/spaces.map    # two spaces

- Right: the map is refused, or the picture tells the roads apart (rule 11).
- Seen in Chromium: exit code 0, and two roads labeled "Mill Lane" in each panel.

### Known gaps, for the owner to decide
- **Anything that begins with `<svg` counts as an earlier picture.** A teacher's own drawing was replaced without a word, and so was a lesson.html that began with an inline `<svg>` and went on with notes. NOTES.md allows that, but README.md says "no other kind of file". Should only this program's own pictures be replaced?
- **The limit of 4 billion minutes counts a two-way road twice,** which neither README.md nor the message says. A lone `A <-> B: 2000000001` is refused, and `A -> B` is accepted. It can matter with README.md's own `1.5 n^4/1000000000000`: a grid of 40 such two-way roads with 90,000 commuters is refused, though counting each road once gives 3.9 billion. Should the limit or its wording change?
- **Labels overlap where several roads join the same two places.** With two two-way bridges, a tunnel and a ferry between A and B, and B straight above A, one bridge's figures lie across the ferry and its no-entry sign, though most of the panel is empty. Does that count as a cramped map?
