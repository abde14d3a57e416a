# Reviews

## 2027-01-08, of commit 795aa00

No report had a wrong figure or verdict, and nothing panicked. There are four bugs: one loses a file, and three are in how the picture shows text.

### What I tried
- 3,000 random towns with divisors, powers, ties and two-way roads, each as a study, with `--open` and with `--close`. A check in exact fractions, which tries every route, agreed with the printed routes, trips, averages, findings, warnings and exit codes. Only 24 of those studies blamed a road.
- 1,500 variations of the textbook map with three seeds each. None went from "No road is to blame" to blame without the warning of luck.
- About 50 odd formulas, counts and positions; every divisor from 1 to 45 at once; and names with markup, emoji, accents and 5,000 letters.
- Maps that were empty, cut short, doubled, piped in, or in CRLF or UTF-16. Pictures saved through links, to devices, and over a file that changed during the run.
- Large maps: 40 roads with 120,000 commuters (49 s), 180 roads with 2,000 (20 s), and the textbook with 4,000,000 (5 s, and 1.2 GB with `--per-morning 3`).
- Five pictures in Chromium, one of them in mid-film.

### Bugs, worst first
Each starts from maps/shortcut.map.

**1. A file that's saved under the picture's name during a run is destroyed.**

    sed 's/4000/4000000/; s|n/100|n/100000|' maps/shortcut.map > tmp/big.map
    tmp/main tmp/big.map tmp/out.svg &    # takes about 5 s
    sleep 1; echo "my notes" > tmp/out.svg; wait

- Right: the file is left alone, with exit code 2, as it is if it's there from the start. Rule 12 of NOTES.md says that saving never destroys a file that isn't a picture.
- Seen: exit code 0, no message, and the picture in place of the notes. The same happens if an earlier picture is replaced by a map during the run. It takes bad luck, but a large map runs for half a minute or more.

**2. With Hebrew or Arabic place names, the picture lists every route backward.**

    sed 's/Home/בית/; s/Work/עבודה/; s/Mill\( ->\|:\)/טחנה\1/; s/Farm\( ->\|:\)/חווה\1/' maps/shortcut.map > tmp/hebrew.map

- Right: the arrows lead from home to work, as they do on the map above the list (rule 1).
- Seen in Chromium: the names run from right to left, but the arrows still point right. So the first row reads as Work → Farm → Mill → Home, against every one-way road. A map can't mend that with a direction mark, which is refused as a control character.

**3. Names in capitals hide a route's number of drivers, and a title in capitals runs off the picture.**

    sed 's/Home/HAMMERSMITH/; s/Work/CANARY WHARF/; s/Mill\( ->\|:\)/WESTMINSTER\1/; s/Farm\( ->\|:\)/MONUMENT\1/' maps/shortcut.map > tmp/capitals.map

- Right: each listed route's name and drivers can be read. README.md allows overlaps in a cramped map, but this is the textbook's layout, and no name has over 12 letters.
- Seen in Chromium: in both panels, "CANARY WHARF" in the first row is printed over the count, so "4,000 drivers" can't be read.
- Likewise, `title WHY A NEW MOTORWAY MADE EVERY COMMUTER SLOWER: ECON 101, WEEK 4, WEDNESDAY GROUP` is cut by the picture's edge in its last word, with no "…".

**4. Two roads can have the same name in the picture.**

    sed 's/Farm Lane/Mill  Lane/' maps/shortcut.map > tmp/spaces.map    # two spaces

- Right: the map is refused, or the picture tells the roads apart (rule 11).
- Seen in Chromium: exit code 0, and two roads labeled "Mill Lane" in each panel.

### Known gaps, for the owner to decide
- **Anything that begins with `<svg` counts as an earlier picture.** A teacher's own drawing was replaced without a word, and so was a lesson.html that began with an inline `<svg>` and went on with notes. NOTES.md allows that, but README.md says "no other kind of file". Should only this program's own pictures be replaced?
- **The limit of 4 billion minutes counts a two-way road twice,** which neither README.md nor the message says. A lone `A <-> B: 2000000001` is refused, and `A -> B` is accepted. It can matter with README.md's own `1.5 n^4/1000000000000`: a grid of 40 such two-way roads with 90,000 commuters is refused, though counting each road once gives 3.9 billion. Should the limit or its wording change?
- **Labels overlap where several roads join the same two places.** With two two-way bridges, a tunnel and a ferry between A and B, and B straight above A, one bridge's figures lie across the ferry and its no-entry sign, though most of the panel is empty. Does that count as a cramped map?
