# The Road That Slows Everyone

A new shortcut can delay everybody, which is known as Braess's paradox. `slowroad` lets a teacher show that to a class. You give it a small road map, and it lets a few drivers switch to a quicker route each morning, until nobody can gain. It does that again with each road closed in turn, and reports which road makes the average trip worse by being open. It also saves an animated picture of the town, with and without that road.

## A first example

This is the map in `maps/shortcut.map`. A road's time is in minutes, and `n` is the number of cars on it.

    # The textbook case of Braess's paradox. Each way to work has a narrow road that fills up, and a
    # wide one that's always slow. A new shortcut joins the two narrow ones.
    title A new shortcut on the way to work

    place Home: 0, 0
    place Mill: 3, 1.6
    place Farm: 3, -1.6
    place Work: 6, 0

    road Mill Lane:     Home -> Mill: n/100
    road North Highway: Mill -> Work: 45
    road South Highway: Home -> Farm: 45
    road Farm Lane:     Farm -> Work: n/100
    road The Shortcut:  Mill -> Farm: 0

    commuters Home -> Work: 4000

From the top of this project, build the program, and then give it the map and a name for the picture:

    stet build -o tmp/slowroad
    tmp/slowroad maps/shortcut.map tmp/shortcut.svg

It prints this report:

    A new shortcut on the way to work
    4,000 commuters, with up to 80 switches a morning. Times are in minutes.

    With every road open, traffic settles on morning 51:
      Journey      Drivers   Trip  Route
      Home → Work    4,000  80.00  Mill Lane, The Shortcut, Farm Lane
      Average               80.00

    With each road closed in turn:
      Road           Average         Change  Settled on
      Mill Lane        85.00    5.00 longer  morning 1
      North Highway    80.00           none  morning 51  unused when open
      South Highway    80.00           none  morning 51  unused when open
      Farm Lane        85.00    5.00 longer  morning 1
      The Shortcut     65.00  15.00 shorter  morning 26

    With The Shortcut closed:
      Journey      Drivers   Trip  Route
      Home → Work    2,000  65.00  Mill Lane, North Highway
      Home → Work    2,000  65.00  South Highway, Farm Lane
      Average               65.00

    The Shortcut slows everyone: the average trip is 15.00 minutes longer while it's open.

With the shortcut open, everybody ends up taking it, and the trip takes 80 minutes. With it closed, the drivers split evenly between the other two ways, and the trip takes 65. Open `tmp/shortcut.svg` in a browser to watch that happen, with the two towns side by side.

## Writing a map

Each line of a map gives its title, a place, a road or a group of commuters. A line that begins with `#` is a comment.

- A **place** has an x and a y, with y upward. They only say where it's drawn. Put a place above the lines that use it.
- A **road** is one-way with `->`, and two-way with `<->`. Each direction has its own traffic, and a closure shuts both.
- A road's **time** adds up any terms like those in `5 + n/100 + 0.002 n^2`. Times are worked out exactly, and shown to two decimal places.
- Any term can have a **divisor**, which is a whole number from 1 up, as in `n/60`, `5 + 2n/45` or `10/3 + n^2/3600`. It comes last, and divides its own term alone.
- A line of **commuters** says how many people drive from one place to another. A map can have several such lines.

## Running it

The command takes the map, the picture's name and any options. This one studies a larger town:

    tmp/slowroad maps/riverside.map tmp/riverside.svg --per-morning 5 --seed 2

`--per-morning` sets the *pace*, which is how many switches a morning may have. Without it, a morning has one switch for every 50 commuters, and at least 3. `--seed` changes who goes first. `--open` and `--close` have [their own section](#opening-or-closing-a-road-on-settled-traffic).

The picture replaces an earlier picture of that name, or an empty file. Any other file is left alone, with exit code 2 and no report, even if it's saved there during the run. [Limits](#limits) has two cautions about that.

The exit code is 1 for a mistake in the map, 2 for a wrong argument or a map that can't be read, and 3 if the output can't be written.

## Reading the report

A *run* is one town's traffic, from its first morning until it settles. The report compares the run that has every road open with a run for each closure. Every one of them starts with each group on a route with the fewest roads.

Traffic can settle in more than one way, and each run finds just one. So a blamed road may have this line under its finding, in the report and the picture:

    That may be luck: if Mill Lane opened again, no driver could gain by taking it.

It means that the quicker traffic without the road would be just as settled with the road open. As always, a driver counts their own car on the roads that they'd join, and a tie is no gain. So the delay may come from how this run happened to settle, and not from the road.

In the table, "unused when open, so the change is luck" marks a road that nobody takes, but whose closure happened to settle on a different average. Such a road is never blamed.

## Reading the picture

The picture shows the town with every road open, beside the town without one of the roads in use. That's the road whose closure shortens the average trip most, or else the one that's missed least.

Each road has a label with its cars and its time. A direction with no cars shows what one driver would take. A label's middle is nearer to its own road than to any other, and where roads cross it may sit on the road itself. Where there's no room for that, a thin line joins it to a dot on its road.

The main routes are listed below each map. One that nobody takes shows the time for a driver who joined it, counting their own car. A listed route reads from left to right, home first, whatever the alphabets. A Hebrew or Arabic name keeps its own direction within it.

A route's name stops short of its figures, and the title stays inside the picture. A long route goes on to another line, and a name or a title that still doesn't fit is shortened with "…".

## Opening or closing a road on settled traffic

To watch one road change under traffic that has already settled, name it:

    tmp/slowroad maps/shortcut.map tmp/opens.svg --open "The Shortcut"

Traffic settles without the road, at 65 minutes. The next morning the road opens, and everybody keeps their route. From the morning after, drivers switch as usual until nobody can gain. The report has the routes and each journey's average before and after, and ends:

    The first driver to take it saves 24.99 minutes.
    Opening The Shortcut makes the average trip 15.00 minutes longer. Everyone is slower.

Or let traffic settle with every road, and then close one:

    tmp/slowroad maps/shortcut.map tmp/closes.svg --close "The Shortcut"

Everybody who used it is diverted at once, whatever the pace, to the open route that was quickest the morning before. A group's diverted drivers all take the same one, so that morning can be the worst of all.

    It diverts 4,000 drivers, and that morning's average trip is 85.00 minutes.
    Closing The Shortcut makes the average trip 15.00 minutes shorter. Everyone is quicker.

Either change can go either way. "Everyone is slower" means that, in each group, every trip after is longer than every trip before. No other road is tried, and there's no warning of luck.

In the picture, the road changes on the left and stays as it was on the right. The film starts on the last morning before the change, and keeps those two lines back until traffic has settled again, so that a class can guess first.

You can't use both options together, name a road that isn't in the map, or name one that's some group's only way. Each of those is refused with exit code 2.

## Limits

### Maps
- A number that you write can have up to nine decimal places.
- A time can't have brackets, so write `1.5 n^4/1000000000000` for `1.5 (n/1000)^4`.
- With every commuter on every road, the roads' times can add up to 4 billion minutes. A two-way road counts twice. A map that's over this limit is refused with exit code 1.
- An unusual mix of divisors may be refused in the same way. Multiply that sum of times (or 1, if it's less) by the number of commuters, and by the least common multiple of the divisors. Up to 10^28 there's always room, and beyond it you may be asked for fewer different divisors, or smaller ones. So a map of 10,000 commuters and 10,000 minutes can use every divisor from 1 to 45 at once, or any ten up to 100. Using a divisor again costs nothing.
- A map has no limit of size, but every switch of every closure is simulated, and nothing is printed until the end. A grid of 40 two-way roads with 30 groups took 7 seconds with 30,000 commuters, and 32 seconds with 120,000. `--open` and `--close` make just two runs, and took about 3 seconds on such a grid with 120,000, and up to 32 with 1,200,000.

### Verdicts
- A road is blamed on one run, so even a verdict with no warning of luck can change with `--seed` or the order of the map's lines.
- A harm of a few hundredths of a minute is blamed like any other. In a town of any size, it can come from one driver stopping short of a tie, and can change with the order of the map's lines.

### The picture
- Places are drawn to scale, so if two of them hide each other, move them apart.
- With more than about 20 roads between the same two places, or places that nearly hide each other, roads can be drawn on top of each other.
- Labels can overlap where several roads join the same two places. In a cramped map, labels and places can overlap too.
- The dots' speeds are only a guide. The figures give the times.
- Words are fitted by Helvetica's widths, which Arial shares, with a generous guess for accents, other alphabets and symbols. In a viewer that uses a wider font, words can still run together.
- Names that differ only in their number of spaces look alike.

### Saving
- Any file that begins with `<svg` counts as an earlier picture and is replaced, even your own drawing.
- The program looks at an earlier picture, or an empty file, just before it replaces it. A file that's saved over it in the instant between those two steps is lost.
- A missing folder for the picture is only found after the run, and then there's no report.

## What's proved

The rules below are proved for any map that has been read and accepted. That means that the compiler has shown them to hold for every such map, and not just for the ones that were tried.

### Traffic
- Roads' times and trips are worked out exactly, even with divisors.
- On every morning, each commuter is on exactly one route, which goes unbroken from their home to their work on open roads. The cars on each road are the commuters whose routes use it.
- A run starts with everyone on a route with the fewest roads. After that, only switches change the traffic, except on the morning when a road opens or closes.
- Switches happen one at a time. Each moves one driver to their quickest route, and makes that driver's trip strictly shorter.
- A morning of switching has as many switches as the pace allows, though the last may have fewer. So neither direction of a road gains or loses more cars than that.
- Switching can't go on forever. Traffic is only called settled when no driver has a quicker route, counting their own car on the roads that they'd join.
- In settled traffic, the time that's worked out for an empty route is never less than any driver's trip for that journey. That it's the right time is only tested.

### The study
- It stops and names a group if that group has no route with every road open. It refuses no other map.
- Each closure's average and morning come from the end of a whole run, in which everybody still gets to work. A closure is only ruled out if the group that it names has no route.
- A road is blamed if it's in use and closing it shortens the average trip. Of several such roads, the one whose closure shortens it most is blamed, or the first in the map if they tie. If there's none, no road is blamed. This compares only the runs that were made, and traffic can sometimes settle in more than one way.
- A blamed road is marked as possible luck if the traffic without it would stay settled with it open. Otherwise it isn't marked, and some driver would gain by taking it.
- "Slows everyone" is judged rightly for any two runs: in each group, every trip with the road must be longer than every trip without it.

### Opening or closing a road
- Traffic settles before the road changes. If some group has no route without the road, the change is refused and such a group is named. Any other road of the map can be changed.
- On the morning when a road opens, everybody keeps their route. If any driver can then gain, somebody switches. If not, nobody ever moves.
- On the morning when a road closes, each group's drivers who used it all move to one open route, the quickest by the previous morning's times. Nobody else moves that morning. If nobody used the road, nobody ever moves.

The proofs don't say how long the program takes, or that it never crashes. It checks as it goes for faults such as a number that's too large, and stops if it finds one.

## What's only tested

The proofs don't reach the reading of the map, the printed report or the picture. All that follows is tested on examples, and isn't proved.

### Maps, options and files
- Tests cover reading the map and the options, and the order of the refusals.
- They check which maps are over the limits on times, so that a map whose times could get too large is refused.
- They check the usual pace of one switch for every 50 commuters, and that each switcher is drawn at random.
- They check which files the picture may replace. One test saves another file under its name before each step that a run takes on the disk.

### The report
The tests have a model, which counts the cars and works out the times for itself. It takes the drivers' routes from the program, and another test checks those by trying every route for every driver.

- Every line of a study's report is compared with the model, on small generated towns. Some of them have divisors, some have a paradox and some settle by luck.
- That comparison covers how times are rounded, which two runs are compared for "slows everyone", the warning of luck and the notes on unused roads.
- The report of a change is compared with the model too. That covers the mornings' numbers, the journeys' averages and who is said to be slower or quicker. It also covers how many drivers are diverted, what the first driver saves, and that they take the road.

### The picture
No test uses a real browser. The tests read the SVG file, and play it for themselves.

- Every morning of the film is compared with the model. That covers the finding and its warning, the captions, the averages, the list of routes and the chart. On the map, it covers each direction's cars and minutes, the roads' widths and colors, and the dots' routes.
- The picture runs the chosen closure a second time, and the same comparison checks that this repeats the study's run.
- The film of a change is compared in the same way. Tests also check the chart's mark, how long the film lingers, when the last two lines appear and that no dot stays on a closed road.
- By Helvetica's widths, tests check that the title, the headings, the places' names and the listed routes fit. They also check that long names stay distinct, and that the finding and the warning stay whole and clear of the rest.
- A model of Unicode's rules for mixed directions checks that routes are seen home first.
- On random tangled towns, a test traces each label to its road.
- Only the textbook map is used to check the dots' speeds, and that labels don't overlap.

### A large city
A script runs the built program on a city of 40 roads, with 12 different divisors. It checks the printed routes with a search of its own, and that the picture ends on the same traffic. It does that for the study and for both kinds of change.

To check all of this yourself, run `stet prove` and then `stet test --scripts`.
