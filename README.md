# The Road That Slows Everyone

A new shortcut can delay everybody (Braess's paradox). `slowroad` takes a small road map and lets a few drivers switch to a quicker route each morning, until nobody can gain. It does that again with each road closed in turn, and prints which road makes the average trip worse by being open. It also writes one SVG file that plays the town with and without that road side by side, with trip times.

    stet build -o tmp/slowroad
    tmp/slowroad maps/shortcut.map tmp/shortcut.svg
    tmp/slowroad maps/riverside.map tmp/riverside.svg --per-morning 5 --seed 2

The first report ends with this line. Open the SVG in a browser to watch it happen.

    The Shortcut slows everyone: the average trip is 15.00 minutes longer while it's open.

The SVG file replaces an earlier picture of that name, but no other kind of file. `--per-morning` is how many switches a morning may have, and `--seed` changes who goes first. The exit code is 1 for a mistake in the map, 2 for a wrong argument or a map that can't be read, and 3 if the output can't be written.

## Reading the result

Every run starts with each group on a route with the fewest roads. A morning has one switch for every 50 commuters, and at least 3, unless you set `--per-morning`. The picture compares the road in use whose closure shortens the average trip most, or else the one that's missed least. In its list of routes, one that nobody takes shows the time for a driver who joined it, counting their own car.

Traffic can settle in more than one way, and each run finds just one. So a blamed road may have this line under its finding, in the report and the picture:

    That may be luck: if Mill Lane opened again, no driver could gain by taking it.

It means that the quicker traffic without the road would be just as settled with the road open. As always, a driver counts their own car on the roads that they'd join, and a tie is no gain. So the delay may come from how this run happened to settle, and not from the road.

A verdict without that line can still change with `--seed` or the order of the map's lines, mostly in towns of a few drivers.

In the table, "unused when open, so the change is luck" marks a road that nobody takes, but whose closure happened to settle on a different average. Such a road is never blamed.

## Writing a map

    # A line that begins with # is a comment.
    title A new shortcut on the way to work

    place Home: 0, 0
    place Mill: 3, 1.6
    place Farm: 3, -1.6
    place Work: 6, 0

    road Mill Lane:     Home -> Mill: n/100
    road North Highway: Mill -> Work: 45
    road South Highway: Home -> Farm: 45
    road Farm Lane:     Farm -> Work: n/100
    road The Shortcut:  Mill -> Farm: 0

    commuters Home -> Work: 4000

- A **place** has an x and a y, with y upward. They only say where it's drawn, which is to scale, so if two places hide each other, move them apart. Put a place above the lines that use it.
- A **road** is one-way with `->`, and two-way with `<->`. Each direction has its own traffic, and a closure shuts both.
- A road's **time** is in minutes, where `n` is the number of cars on it. Add up any terms like those in `5 + n/100 + 0.002 n^2`. Times are exact to nine decimal places, so write `0.333 n` for `n/3`. A term that needs more places, such as `1.5 (n/1000)^4`, can't be written.
- There can be several lines of **commuters**.
- A map has no limit of **size**, but every switch of every closure is simulated, and nothing is printed until the end. A grid of 40 two-way roads with 30 groups took 7 seconds with 30,000 commuters, and 32 seconds with 120,000.

## What's proved, and what's tested

These are proved for any map, once it has been read:
- On every morning, each commuter is on exactly one route, which runs unbroken from their home to their work on open roads. The cars on each road are the commuters whose routes use it.
- A switch moves one driver and nobody else, to their quickest route, and that driver's trip is strictly shorter afterward.
- A run starts with everyone on a route with the fewest roads. Each later morning is the one before it, changed by such switches, one after another, and by nothing else.
- Each of those mornings has exactly as many switches as the pace allows, except that the last may have fewer. So neither direction of a road gains or loses more cars than that in a morning.
- Switching can't go on forever, and a run only ends as settled when no driver has any quicker route, counting their own car on the roads that they'd join.
- The study refuses a map just when some group has no route with every road open, and it names such a group.
- A closure gets an average and a morning only from the end of such a run, in which everybody still gets to work. It's ruled out only if the group that it names has no route.
- The study blames a road just when closing some road that's in use gives a shorter average than the run with all roads open. It picks the one that gives the shortest, and the first in the map if several tie. That's about the runs that were made, since traffic can sometimes settle in more than one way.
- The study says that its verdict may be luck just when it blames a road, and in the settled traffic without that road, no driver would have a quicker route with every road open. If it blames a road without saying so, some driver would gain by a route that takes that road.
- The test for "slows everyone" passes just when, in each group, every trip with the road is longer than every trip without it. Every group then spends longer on the road in all.
- In settled traffic, the time that's worked out for an empty route is never less than any driver's trip for that journey. That it's the right time, and that the picture shows it, are only tested.

The proofs stop at the study's results. These are only tested:
- Reading the map and the options, which files the picture may replace, and that each switcher is drawn at random.
- The report's words and figures, including that it applies the test for "slows everyone" to the right two runs, that it prints the warning of luck when the study gives it, and the notes on unused roads. On small generated towns, some with a paradox and some that settle by luck, every line is compared with a model that counts the cars and works out the times for itself. The model takes the drivers' routes from the program. Another test checks those by trying every route for every driver.
- The picture, including that its second run of the chosen closure repeats the study's. Tests play the film and compare it with the same model, on every morning that it shows: the finding and its warning, the captions, the averages, each direction's cars and minutes, the roads' widths and colors, the list of routes, the dots' routes and the chart. Other tests check that long names stay distinct, and that the warning stays whole and clear of the rest, going by Helvetica's widths. The dots' speeds, and that labels don't overlap, are checked on the textbook map alone, and in a cramped map labels and places can overlap. No test uses a real browser.
- A city of 40 roads. A script checks its printed routes with a search of its own, and that the picture ends on the same traffic.

Overflow and indexes are checked at run time, and the proofs say nothing of a run that such a check stops, or of how long a run takes. A map whose times could overflow is refused, which is only tested.
