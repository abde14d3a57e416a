# Notes

## Open questions about the spec
- **Is one instant's exception to rule 12 acceptable?** A free name is taken in one step. An earlier picture or an empty file is looked at and then replaced, so notes that are saved over it between those two would be lost. Closing that gap would need leave to write other files in the picture's folder, which the program doesn't have.

### Decided by the owner
- **Drivers start** on a route with the fewest roads, on the first morning of every run. Traffic doesn't start again when `--open` or `--close` changes a road.
- **"A few"** is one switch each morning for every 50 commuters, and at least 3, unless `--per-morning` says otherwise. A driver may switch more than once in a morning.
- **The "most surprising pair"** is the town with every road open, beside the town without the road whose closure shortens the average trip most. If no road is to blame, it's the road in use that is missed least.
- **A road is blamed on one run,** and no more seeds are tried. Rules 13 and 14 say when the report speaks of luck.
- **Places are drawn where the map puts them,** to scale. If two hide each other, the teacher moves them.
- **A finding that might not fit wraps,** in every picture, as the warning does.
- **A number that's written in a map has at most nine decimal places.** The times that are worked out from it have no such limit.
- **Any term can be divided by any whole number from 1 up.** An unusual mix of divisors may be refused, so long as classroom maps have plenty of room. README.md gives the limit.
- **A map has no limit of size.** README.md gives the measured time of a large one.
- **The review's fixes stand:** an empty route's time counts the joiner's own car, captions count switches, long names stay distinct, and only a picture or an empty file is replaced.
- **Any file that begins with `<svg` counts as an earlier picture,** even the teacher's own drawing.
- **The limit of 4 billion minutes counts a two-way road twice.**
- **A harm of a few hundredths of a minute is blamed like any other.** In a town of any size, it can come from one driver stopping short of a tie, and can change with the order of the map's lines.
- **The dots' speeds are only a guide.** The figures give the times.
- **Labels can overlap** where several roads join the same two places.
- **Names that differ only in their number of spaces look alike** in the picture.
- **A missing folder for the picture is only found after the run.**

## Rules that must always hold
1. Every commuter follows exactly one connected route, from their home to their work, on open roads.
2. The number of cars on a road is the number of commuters whose routes use it.
3. Drivers switch one at a time, and each switch makes that driver's trip strictly shorter. Apart from the change of rule 15, nothing else changes from one morning to the next, and no morning has more switches than the pace allows.
4. Traffic is called settled only when no driver can gain by switching alone.
5. A road is blamed only if the average trip is really shorter without it, and no other road in use does more harm.
6. A closure never looks good because it left somebody with no way to work.
7. The picture shows the same mornings and trip times as the report, and each morning's own figures on the way there.
8. A road is said to slow everyone only if, in each group, the quickest trip with it is longer than the slowest trip without it. A change ends "Everyone is slower" just when, in each group, every trip after it is longer than every trip before, and "Everyone is quicker" for the reverse.
9. A well-formed map on which everybody has a route is always studied to the end, unless its times or its divisors are over their limits, or rule 19 refuses the options.
10. In settled traffic, the picture never shows an empty route as quicker than one that's taken for the same journey, in the list or by the labels of empty roads. On every morning, an open direction with no cars is labeled with what one driver would take, though its color and width are an empty road's.
11. No two places, roads or listed routes have the same name in the picture, apart from their number of spaces.
12. Saving the picture never destroys a file that isn't a picture, even one that appeared during the run.
13. The warning "That may be luck" appears, in both the report and the picture, just when a road is blamed and the traffic without it would stay settled with it open. It changes no figure, and not which road is blamed. `--open` and `--close` blame no road.
14. No row of the table shows an unused road changing the average, however slightly, without saying that it's luck.
15. With `--open` or `--close`, traffic first settles just as it does without the option. The road changes the next morning, in both directions, and that morning has no switches. Every later move is a switch.
16. Across the change, only drivers who used a closing road change routes, and nobody is lost or left on a closed road. They're all diverted at once, to the open route that was quickest by the previous morning's times, and a group's all take the same one.
17. If nobody can gain by the opened road, or nobody used the closed one, nobody ever moves.
18. The film of a change always shows the morning before it, its own morning and the last, and lingers on each. The report's last two lines only appear on the last.
19. Both options together, a road that isn't in the map and a road that's some group's only way are refused with exit code 2, and no report or picture. A map's own mistakes come first.
20. Dividing never rounds a time. Trips that tie on the blackboard tie in the program, and the smallest gain is a gain: in the study, with `--open` and `--close`, and in the picture.
21. By Helvetica's widths, a listed route's name stops short of its figures, and the title stays inside the picture.
22. A listed route reads from left to right, home first, whatever the alphabets, with each name in its own direction.
23. Every label can be traced to its own road. Its middle is nearer to that road than to any other, or else a thin line joins it to the road.

## Other rules
- Each switcher is drawn at random from the drivers who can gain, and takes their quickest route. The same map and options always give the same output.
- Every closure is run afresh from its own first morning, with the same seed. The switches after `--open` or `--close` are drawn from the start of that seed too.
- A road that nobody uses in settled traffic is never blamed or pictured, even if its closure happens to settle differently. Of roads that tie, the first in the map is chosen.
- If every road in use is somebody's only way to work, the picture has one panel.
- If a map or a closure leaves several groups with no route, the first in the map is named.
- Times are compared exactly, and shown to two decimal places. A difference that would round to 0.00 is shown as "under 0.01".
- The study shows the difference of two averages that have each been cut, at nine places or more. So one that's less than a billionth of a minute short of rounding up may be rounded up. Its direction is always exact.
- A divisor that's too large to read, at about 39 digits, is a mistake on its own line of the map.
- Two `commuters` lines for the same journey make one group. A group with no route while every road is open is a mistake in the map.
- Names are case-sensitive, and can't contain a colon. Two places can't share a name or a spot, two roads can't share a name, and no road or journey ends where it starts.
- A map is refused if its roads' times, with every commuter on every road, add up to more than 4 billion minutes. That's after dividing, and exact. If its divisors are over their limit too, it may be told of those first.
- A file under the picture's name is judged before the run, and again when the picture is ready. So one that's there from the start is refused at once, even if it would have gone by then.
- The film loops, and lasts at most about half a minute, so a run of more than 61 mornings is sampled. A viewer that can't animate shows the settled traffic.
- The dots are a steady sample of the traffic, and not one for each driver. The picture lists the seven busiest routes in full, and counts the rest together. A listed route that nobody takes that morning shows what it would take a driver who moved to it alone, and the longest such time if that depends on who moves.
- A label goes beside its road, where it's clearly nearest to it and clear of places, arrowheads and other labels. Failing that, it goes beside the road with a line if it would hide nothing there, or else on the road itself. If there's no room there either, it goes where it hides least. A close call gets a line too.
- In the picture's panels, a place's or a road's name that's over 20 columns wide loses its middle. If it would then read the same as another, it gets a number, as in "(2)".
- A listed route that's too wide goes on to more lines, and keeps every step. Only a name that's too wide for a line by itself loses more of its middle, with a number if it needs one. So does a road's name in a heading that would reach the average trip. A title that's too wide loses its end, and a place's box grows to hold its name.
- In the list, a name's own direction is that of its first letter.
- The picture's finding and warning have the road's whole name, and wrap if they might not fit. The panels move down to make room.
- In the film of a change, the right panel keeps the caption of the morning on which its traffic settled. A screen reader is given the report's last two lines from the start.
- The chart of a change begins at the morning before it. Its axes fit the whole film from the start, so they can hint at the answer.
- If `--open` or `--close` is given twice, the last one counts.
- When a road closes in the film, the dots whose route takes it vanish.
