# Notes

## Rules that must always hold
Comments in the tests cite these by number.

1. On every morning, every commuter follows exactly one connected route, from their home to their work, on open roads.
2. The number of cars on a road is the number of commuters whose routes use it.
3. Drivers switch one at a time, and each switch makes that driver's trip strictly shorter. Apart from the change of rule 13, nothing else changes from one morning to the next, and no morning has more switches than the pace allows.
4. Traffic is called settled only when no driver can gain by switching alone.
5. A road is blamed only if everybody still gets to work without it, the average trip is then really shorter, and no other road in use does more harm. `--open` and `--close` blame no road.
6. Luck is always pointed out. The warning "That may be luck" appears, in both the report and the picture, just when a road is blamed and the traffic without it would stay settled with it open. It changes no figure, and not which road is blamed. No row of the table shows an unused road changing the average, however slightly, without saying that it's luck.
7. The picture shows the same mornings and trip times as the report, and each morning's own figures on the way there.
8. A road is said to slow everyone only if, in each group, the quickest trip with it is longer than the slowest trip without it. A change ends "Everyone is slower" just when, in each group, every trip after it is longer than every trip before, and "Everyone is quicker" for the reverse.
9. A well-formed map on which everybody has a route is always studied to the end, unless its times or its divisors are over their limits, or the options are refused. `--open` with `--close`, a road that isn't in the map and a road that's some group's only way are refused with exit code 2, and no report or picture. A map's own mistakes come first.
10. In settled traffic, the picture never shows an empty route as quicker than one that's taken for the same journey, in the list or by the labels of empty roads. On every morning, an open direction with no cars is labeled with what one driver would take, though its color and width are an empty road's.
11. No two places, roads or listed routes have the same name in the picture, apart from their number of spaces.
12. Saving the picture never destroys a file that isn't a picture, even one that appeared during the run. There is one exception, which the owner accepts: a file that's saved over an earlier picture or an empty file is lost, if that happens in the instant between the program's last look and its replacing it. The program gets no more access to files to close that gap.
13. With `--open` or `--close`, traffic first settles just as it does without the option. The road changes the next morning, in both directions, and that morning has no switches. Only the drivers who used a closing road change routes then. They're all diverted at once, to the open route that was quickest by the previous morning's times, and a group's all take the same one. If nobody can gain by the opened road, or nobody used the closed one, nobody ever moves.
14. The film of a change always shows the morning before it, its own morning and the last, and lingers on each. The report's last two lines only appear on the last.
15. Dividing never rounds a time. Trips that tie on the blackboard tie in the program, and the smallest gain is a gain: in the study, with `--open` and `--close`, and in the picture.
16. By Helvetica's widths, a listed route's name stops short of its figures, and the title stays inside the picture.
17. A listed route reads from left to right, home first, whatever the alphabets, with each name in its own direction.
18. Every label can be traced to its own road. Its middle is nearer to that road than to any other, or else a thin line joins it to the road.

## Other rules
These are the ones that neither SPEC.md nor README.md gives.

### Maps and options
- Two `commuters` lines for the same journey make one group. A group with no route while every road is open is a mistake in the map.
- If a map or a closure leaves several groups with no route, the first in the map is named.
- Names are case-sensitive, and can't contain a colon. Two places can't share a name or a spot, two roads can't share a name, and no road or journey ends where it starts.
- A divisor that's too large to read, at about 39 digits, is a mistake on its own line of the map.
- The limit of 4 billion minutes is exact, and applies after dividing. A map whose divisors are over their limit too may be told of those first.
- If `--open` or `--close` is given twice, the last one counts.
- A file under the picture's name is judged before the run, and again when the picture is ready. So one that's there from the start is refused at once, even if it would have gone by then.

### Traffic and the report
- Each switcher is drawn at random from the drivers who can gain, so a driver may switch more than once in a morning. The same map and options always give the same output.
- Every closure is run afresh from its own first morning, with the same seed, and no other seed is tried. The switches after `--open` or `--close` are drawn from the start of that seed too.
- Of roads that tie for being missed least, the first in the map is chosen.
- A difference that would round to 0.00 is shown as "under 0.01".
- The study shows the difference of two averages that have each been cut, at nine places or more. So one that's less than a billionth of a minute short of rounding up may be rounded up. Its direction is always exact.

### The film
- If every road in use is somebody's only way to work, the picture has one panel.
- The film loops, and lasts at most about half a minute, so a run of more than 61 mornings is sampled. A viewer that can't animate shows the settled traffic.
- A caption counts a morning's switches, and not the drivers who made them.
- The dots are a steady sample of the traffic, and not one for each driver. When a road closes, the dots whose route takes it vanish.
- The picture lists the seven busiest routes in full, and counts the rest together. If the time of a route that nobody takes depends on who would join it, the longest such time is shown.
- In the film of a change, the right panel keeps the caption of the morning on which its traffic settled. A screen reader is given the report's last two lines from the start.
- The chart of a change begins at the morning before it. Its axes fit the whole film from the start, so they can hint at the answer.

### Words in the picture
- A label goes beside its road, where it's clearly nearest to it and clear of places, arrowheads and other labels. Failing that, it goes beside the road with a line if it would hide nothing there, or else on the road itself. If there's no room there either, it goes where it hides least. A close call gets a line too.
- In the panels, a place's or a road's name that's over 20 columns wide loses its middle. If it would then read the same as another, it gets a number, as in "(2)".
- A listed route that goes on to more lines keeps every step. Only a name that's too wide for a line by itself loses more of its middle, with a number if it needs one. So does a road's name in a heading that would reach the average trip. A title that's too wide loses its end, and a place's box grows to hold its name.
- In the list of routes, a name's own direction is that of its first letter.
- The finding and the warning have the road's whole name, and wrap if they might not fit. The panels move down to make room.
