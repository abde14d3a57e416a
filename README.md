# The Road That Slows Everyone

A new shortcut can delay everybody (Braess's paradox). `slowroad` takes a small road map and lets a few drivers switch to a quicker route each morning, until nobody can gain. It does that again with each road closed in turn, and prints which road makes the average trip worse by being open. It also writes one SVG file that plays the town with and without that road side by side, with trip times.

    stet build -o tmp/slowroad
    tmp/slowroad maps/shortcut.map tmp/shortcut.svg
    tmp/slowroad maps/riverside.map tmp/riverside.svg --per-morning 5 --seed 2

The first report ends with this line. Open the SVG in a browser to watch it happen.

    The Shortcut slows everyone: the average trip is 15.00 minutes longer while it's open.

`--per-morning` is how many drivers may switch each morning, and `--seed` changes who goes first. The exit code is 1 for a mistake in the map, 2 for a wrong argument or a map that can't be read, and 3 if the output can't be written.

## Writing a map

    # A line that begins with # is a comment.
    title A new shortcut on the way to work

    place Home: 0, 0
    place Mill: 3, 1.6
    place Farm: 3, -1.6
    place Work: 6, 0

    road Mill Lane:     Home -> Mill: n/100
    road North Highway: Mill -> Work: 45
    road South Highway: Home -> Farm: 45
    road Farm Lane:     Farm -> Work: n/100
    road The Shortcut:  Mill -> Farm: 0

    commuters Home -> Work: 4000

- A **place** has an x and a y, with y upward. They only say where it's drawn. Put it above the lines that use it.
- A **road** is one-way with `->`, and two-way with `<->`. Each direction has its own traffic, and a closure shuts both.
- A road's **time** is in minutes, where `n` is the number of cars on it. Add up any terms like those in `5 + n/100 + 0.002 n^2`. Times are exact to nine decimal places, so write `0.333 n` for `n/3`.
- There can be several lines of **commuters**.

## What's proved, and what's tested

These are proved for any map, once it has been read:
- On every morning, each commuter is on exactly one route, which runs unbroken from their home to their work on open roads. The cars on each road are the commuters whose routes use it.
- A switch moves one driver and nobody else, and that driver's trip is strictly shorter afterward.
- A run only ends as settled when no driver has any quicker route, counting their own car on the roads that they'd join.
- A closure gets an average only if everybody still gets to work. It's ruled out only if some group has no route.
- The study blames a road just when closing some road that's in use gives a shorter average than the run with all roads open, and it picks the one that gives the shortest. That's about the runs that were made, since traffic can sometimes settle in more than one way.

These are only tested: reading the map, that traffic does settle, that a morning has only its few switches, whether a road slows *everyone*, the report's words and figures, and the picture. Small generated towns are compared with a model that tries every route for every driver. A script checks the printed routes of a 40-road city with a search of its own.

Overflow is checked at run time, and a map whose times could overflow is refused.
