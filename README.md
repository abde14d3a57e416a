# The Road That Slows Everyone

A new shortcut can delay everybody (Braess's paradox). `slowroad` takes a small road map and lets a few drivers switch to a quicker route each morning, until nobody can gain. It does that again with each road closed in turn, and prints which road makes the average trip worse by being open. It also writes one SVG file that plays the town with and without that road side by side, with trip times.

    stet build -o tmp/slowroad
    tmp/slowroad maps/shortcut.map tmp/shortcut.svg
    tmp/slowroad maps/riverside.map tmp/riverside.svg --per-morning 5 --seed 2

The first report ends with this line. Open the SVG in a browser to watch it happen.

    The Shortcut slows everyone: the average trip is 15.00 minutes longer while it's open.

The SVG file replaces an earlier picture of that name, but no other kind of file. `--per-morning` is how many switches a morning may have, and `--seed` changes who goes first. The exit code is 1 for a mistake in the map, 2 for a wrong argument or a map that can't be read, and 3 if the output can't be written.

## Reading the result

Every run of the study starts with each group on a route with the fewest roads. A morning has one switch for every 50 commuters, and at least 3, unless you set `--per-morning`. The picture compares the road in use whose closure shortens the average trip most, or else the one that's missed least. In its list of routes, one that nobody takes shows the time for a driver who joined it, counting their own car.

Traffic can settle in more than one way, and each run finds just one. So a blamed road may have this line under its finding, in the report and the picture:

    That may be luck: if Mill Lane opened again, no driver could gain by taking it.

It means that the quicker traffic without the road would be just as settled with the road open. As always, a driver counts their own car on the roads that they'd join, and a tie is no gain. So the delay may come from how this run happened to settle, and not from the road.

A verdict without that line can still change with `--seed` or the order of the map's lines, mostly in towns of a few drivers.

In the table, "unused when open, so the change is luck" marks a road that nobody takes, but whose closure happened to settle on a different average. Such a road is never blamed.

## Opening or closing a road on settled traffic

To watch one road change under traffic that has already settled, name it:

    tmp/slowroad maps/shortcut.map tmp/opens.svg --open "The Shortcut"

Traffic settles without the road, at 65 minutes. The next morning the road opens, and everybody keeps their route. From the morning after, drivers switch as usual until nobody can gain. The report has the routes and each journey's average before and after, and ends:

    The first driver to take it saves 24.99 minutes.
    Opening The Shortcut makes the average trip 15.00 minutes longer. Everyone is slower.

Or let traffic settle with every road, and then close one:

    tmp/slowroad maps/shortcut.map tmp/closes.svg --close "The Shortcut"

Everybody who used it is diverted at once, whatever the pace, to the open route that was quickest the morning before. A group's diverted drivers all take the same one, so that morning can be the worst of all.

    It diverts 4,000 drivers, and that morning's average trip is 85.00 minutes.
    Closing The Shortcut makes the average trip 15.00 minutes shorter. Everyone is quicker.

Either change can go either way. "Everyone is slower" means that, in each group, every trip after is longer than every trip before. No other road is tried, and there's no warning of luck.

In the picture, the road changes on the left and stays as it was on the right. The film starts on the last morning before the change, and keeps those two lines back until traffic has settled again, so that a class can guess first.

Both options together, a road that isn't in the map and a road that's some group's only way are refused, with exit code 2.

## Writing a map

    # A line that begins with # is a comment.
    title A new shortcut on the way to work

    place Home: 0, 0
    place Mill: 3, 1.6
    place Farm: 3, -1.6
    place Work: 6, 0

    road Mill Lane:     Home -> Mill: n/100
    road North Highway: Mill -> Work: 45
    road South Highway: Home -> Farm: 45
    road Farm Lane:     Farm -> Work: n/100
    road The Shortcut:  Mill -> Farm: 0

    commuters Home -> Work: 4000

- A **place** has an x and a y, with y upward. They only say where it's drawn, which is to scale, so if two places hide each other, move them apart. Put a place above the lines that use it.
- A **road** is one-way with `->`, and two-way with `<->`. Each direction has its own traffic, and a closure shuts both.
- A road's **time** is in minutes, where `n` is the number of cars on it. Add up any terms like those in `5 + n/100 + 0.002 n^2`. A number that you write can have up to nine decimal places. Times are worked out exactly, and shown to two.
- Any term can have a **divisor**, a whole number from 1 up, as in `n/60`, `5 + 2n/45` or `10/3 + n^2/3600`. It comes last, and divides its own term alone. There are no brackets, so write `1.5 n^4/1000000000000` for `1.5 (n/1000)^4`.
- Times have two **limits**, and a map that's over either is refused with exit code 1:
  - With every commuter on every road, the roads' times can add up to 4 billion minutes.
  - Multiply that sum (or 1, if it's less) by the number of commuters, and by the least common multiple of the divisors. Up to 10^28 there's always room, and beyond it you may be asked for fewer different divisors, or smaller ones. So a map of 10,000 commuters and 10,000 minutes can use every divisor from 1 to 45 at once, or any ten up to 100. Using a divisor again costs nothing.
- There can be several lines of **commuters**.
- A map has no limit of **size**, but every switch of every closure is simulated, and nothing is printed until the end. A grid of 40 two-way roads with 30 groups took 7 seconds with 30,000 commuters, and 32 seconds with 120,000. `--open` and `--close` make just two runs, and took about 3 seconds on such a grid with 120,000, and up to 32 with 1,200,000.

## What's proved, and what's tested

These are proved for any map, once it has been read:
- No term of a road's time is rounded when it's divided, and the roads' times and the trips are exact sums of those terms. Rounding them to be shown is only tested.
- On every morning, each commuter is on exactly one route, which runs unbroken from their home to their work on open roads. The cars on each road are the commuters whose routes use it.
- A switch moves one driver and nobody else, to their quickest route, and that driver's trip is strictly shorter afterward.
- A run starts with everyone on a route with the fewest roads. Apart from the morning of `--open` or `--close`, each later morning is the one before it, changed by such switches, one after another, and by nothing else.
- Each of those mornings has exactly as many switches as the pace allows, except that the last may have fewer. So neither direction of a road gains or loses more cars than that in a morning.
- Switching can't go on forever, and a run only ends as settled when no driver has any quicker route, counting their own car on the roads that they'd join.
- The study refuses a map just when some group has no route with every road open, and it names such a group.
- A closure gets an average and a morning only from the end of such a run, in which everybody still gets to work. It's ruled out only if the group that it names has no route.
- The study blames a road just when closing some road that's in use gives a shorter average than the run with all roads open. It picks the one that gives the shortest, and the first in the map if several tie. That's about the runs that were made, since traffic can sometimes settle in more than one way.
- The study says that its verdict may be luck just when it blames a road, and in the settled traffic without that road, no driver would have a quicker route with every road open. If it blames a road without saying so, some driver would gain by a route that takes that road.
- The test for "slows everyone" passes just when, in each group, every trip with the road is longer than every trip without it. Every group then spends longer on the road in all.
- In settled traffic, the time that's worked out for an empty route is never less than any driver's trip for that journey. That it's the right time, and that the picture shows it, are only tested.
- A road is only opened or closed on traffic that has settled without it, or with every road. The change is refused just when some group has no route without the road, and such a group is named.
- On the morning when a road opens, everybody keeps their route. Nobody ever moves afterward just when no driver could gain by any route.
- On the morning when a road closes, each group's drivers who used it all move to one open route, and none is quicker by the previous morning's times. Nobody else moves. If nobody used it, nobody ever moves.

The proofs stop at the results of the study or the change. These are only tested:
- Reading the map and the options, which maps are over the limits on times, the order of the refusals, which files the picture may replace, and that each switcher is drawn at random.
- The report's words and figures, including that it applies the test for "slows everyone" to the right two runs, that it prints the warning of luck when the study gives it, and the notes on unused roads. On small generated towns, some with divisors, some with a paradox and some that settle by luck, every line is compared with a model that counts the cars and works out the times for itself. The model takes the drivers' routes from the program. Another test checks those by trying every route for every driver.
- The report of a change, which is compared with that model too: the mornings' numbers, the journeys' averages, how many drivers are diverted, what the first driver saves and that they take the road, and who is said to be slower or quicker. So is its film, with the chart's mark, how long it lingers, when the last two lines appear and that no dot stays on a closed road.
- The picture, including that its second run of the chosen closure repeats the study's. Tests play the film and compare it with the same model, on every morning that it shows: the finding and its warning, the captions, the averages, each direction's cars and minutes, the roads' widths and colors, the list of routes, the dots' routes and the chart. Other tests check that long names stay distinct, and that the finding and the warning stay whole and clear of the rest, going by Helvetica's widths. The dots' speeds, and that labels don't overlap, are checked on the textbook map alone, and in a cramped map labels and places can overlap. No test uses a real browser.
- A city of 40 roads, with 12 different divisors. A script checks its printed routes with a search of its own, and that the picture ends on the same traffic, for the study and for both kinds of change.

Overflow and indexes are checked at run time, and the proofs say nothing of a run that such a check stops, or of how long a run takes. A map whose times could overflow is refused, which is only tested.
