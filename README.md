# The Road That Slows Everyone

A new shortcut can delay everybody (Braess's paradox). `slowroad` takes a small road map and lets a few drivers switch to a quicker route each morning, until nobody can gain. It does that again with each road closed in turn, and prints which road makes the average trip worse by being open. It also writes one SVG file that plays the town with and without that road side by side, with trip times.

    stet build -o tmp/slowroad
    tmp/slowroad maps/shortcut.map tmp/shortcut.svg
    tmp/slowroad maps/riverside.map tmp/riverside.svg --per-morning 5 --seed 2

The first report ends with this line. Open the SVG in a browser to watch it happen.

    The Shortcut slows everyone: the average trip is 15.00 minutes longer while it's open.

The SVG file replaces an earlier picture of that name, or an empty file. Any file that begins with `<svg` counts as an earlier picture, even your own drawing. Any other file is left alone, with exit code 2 and no report, even if it's saved there during the run. The one exception is a save in the instant between the program's last look at an earlier picture, or an empty file, and its replacing it.

`--per-morning` is how many switches a morning may have, and `--seed` changes who goes first. The exit code is 1 for a mistake in the map, 2 for a wrong argument or a map that can't be read, and 3 if the output can't be written. A missing folder for the picture is only found after the run, and then there's no report.

## Reading the result

Every run of the study starts with each group on a route with the fewest roads. A morning has one switch for every 50 commuters, and at least 3, unless you set `--per-morning`. The picture compares the road in use whose closure shortens the average trip most, or else the one that's missed least. In its list of routes, one that nobody takes shows the time for a driver who joined it, counting their own car. Likewise on the map, a direction with no cars shows what one driver would take.

Traffic can settle in more than one way, and each run finds just one. So a blamed road may have this line under its finding, in the report and the picture:

    That may be luck: if Mill Lane opened again, no driver could gain by taking it.

It means that the quicker traffic without the road would be just as settled with the road open. As always, a driver counts their own car on the roads that they'd join, and a tie is no gain. So the delay may come from how this run happened to settle, and not from the road.

A verdict without that line can still change with `--seed` or the order of the map's lines. In a town of any size, a harm of a few hundredths of a minute can come from one driver stopping short of a tie, and can change with the order of the map's lines.

In the table, "unused when open, so the change is luck" marks a road that nobody takes, but whose closure happened to settle on a different average. Such a road is never blamed.

## Reading the picture

A label's middle is nearer to its own road than to any other, and where roads cross it may sit on the road itself. Where there's no room for that, a thin line joins it to a dot on its road. With more than about 20 roads between the same two places, or places that nearly hide each other, the roads themselves can be drawn on top of each other. Labels can overlap where several roads join the same two places.

The dots' speeds are only a guide. The figures give the times.

A listed route reads from left to right, home first, whatever the alphabets. A Hebrew or Arabic name keeps its own direction within it.

A route's name stops short of its figures, and the title stays inside the picture. A long route goes on to another line, and a name or a title that still doesn't fit is shortened with "…". That goes by Helvetica's widths, which Arial shares, with a generous guess for accents, other alphabets and symbols. In a viewer that uses a wider font, words can still run together.

Names that differ only in their number of spaces look alike in the picture.

## Opening or closing a road on settled traffic

To watch one road change under traffic that has already settled, name it:

    tmp/slowroad maps/shortcut.map tmp/opens.svg --open "The Shortcut"

Traffic settles without the road, at 65 minutes. The next morning the road opens, and everybody keeps their route. From the morning after, drivers switch as usual until nobody can gain. The report has the routes and each journey's average before and after, and ends:

    The first driver to take it saves 24.99 minutes.
    Opening The Shortcut makes the average trip 15.00 minutes longer. Everyone is slower.

Or let traffic settle with every road, and then close one:

    tmp/slowroad maps/shortcut.map tmp/closes.svg --close "The Shortcut"

Everybody who used it is diverted at once, whatever the pace, to the open route that was quickest the morning before. A group's diverted drivers all take the same one, so that morning can be the worst of all.

    It diverts 4,000 drivers, and that morning's average trip is 85.00 minutes.
    Closing The Shortcut makes the average trip 15.00 minutes shorter. Everyone is quicker.

Either change can go either way. "Everyone is slower" means that, in each group, every trip after is longer than every trip before. No other road is tried, and there's no warning of luck.

In the picture, the road changes on the left and stays as it was on the right. The film starts on the last morning before the change, and keeps those two lines back until traffic has settled again, so that a class can guess first.

Both options together, a road that isn't in the map and a road that's some group's only way are refused, with exit code 2.

## Writing a map

    # A line that begins with # is a comment.
    title A new shortcut on the way to work

    place Home: 0, 0
    place Mill: 3, 1.6
    place Farm: 3, -1.6
    place Work: 6, 0

    road Mill Lane:     Home -> Mill: n/100
    road North Highway: Mill -> Work: 45
    road South Highway: Home -> Farm: 45
    road Farm Lane:     Farm -> Work: n/100
    road The Shortcut:  Mill -> Farm: 0

    commuters Home -> Work: 4000

- A **place** has an x and a y, with y upward. They only say where it's drawn, which is to scale, so if two places hide each other, move them apart. Put a place above the lines that use it.
- A **road** is one-way with `->`, and two-way with `<->`. Each direction has its own traffic, and a closure shuts both.
- A road's **time** is in minutes, where `n` is the number of cars on it. Add up any terms like those in `5 + n/100 + 0.002 n^2`. A number that you write can have up to nine decimal places. Times are worked out exactly, and shown to two.
- Any term can have a **divisor**, a whole number from 1 up, as in `n/60`, `5 + 2n/45` or `10/3 + n^2/3600`. It comes last, and divides its own term alone. There are no brackets, so write `1.5 n^4/1000000000000` for `1.5 (n/1000)^4`.
- Times have two **limits**, and a map that's over either is refused with exit code 1:
  - With every commuter on every road, the roads' times can add up to 4 billion minutes. A two-way road counts twice.
  - Multiply that sum (or 1, if it's less) by the number of commuters, and by the least common multiple of the divisors. Up to 10^28 there's always room, and beyond it you may be asked for fewer different divisors, or smaller ones. So a map of 10,000 commuters and 10,000 minutes can use every divisor from 1 to 45 at once, or any ten up to 100. Using a divisor again costs nothing.
- There can be several lines of **commuters**.
- A map has no limit of **size**, but every switch of every closure is simulated, and nothing is printed until the end. A grid of 40 two-way roads with 30 groups took 7 seconds with 30,000 commuters, and 32 seconds with 120,000. `--open` and `--close` make just two runs, and took about 3 seconds on such a grid with 120,000, and up to 32 with 1,200,000.

## What's proved, and what's tested

The rules below are proved for any map that has been read and accepted. A *run* is one town's traffic, from its first morning until it settles. The *pace* is how many switches a morning may have.

**Traffic**
- Roads' times and trips are worked out exactly, even with divisors.
- On every morning, each commuter is on exactly one route, which goes unbroken from their home to their work on open roads. The cars on each road are the commuters whose routes use it.
- A run starts with everyone on a route with the fewest roads. After that, only switches change the traffic, except on the morning when a road opens or closes.
- Switches happen one at a time. Each moves one driver to their quickest route, and makes that driver's trip strictly shorter.
- A morning of switching has as many switches as the pace allows, though the last may have fewer. So neither direction of a road gains or loses more cars than that.
- Switching can't go on forever. Traffic is only called settled when no driver has a quicker route, counting their own car on the roads that they'd join.
- In settled traffic, the time that's worked out for an empty route is never less than any driver's trip for that journey. That it's the right time is only tested.

**The study**
- It stops and names a group if that group has no route with every road open. It refuses no other map.
- Each closure's average and morning come from the end of a whole run, in which everybody still gets to work. A closure is only ruled out if the group that it names has no route.
- A road is blamed if it's in use and closing it shortens the average trip. Of several such roads, the one whose closure shortens it most is blamed, or the first in the map if they tie. If there's none, no road is blamed. This compares only the runs that were made, and traffic can sometimes settle in more than one way.
- A blamed road is marked as possible luck if the traffic without it would stay settled with it open. Otherwise it isn't marked, and some driver would gain by taking it.
- "Slows everyone" is judged rightly for any two runs: in each group, every trip with the road must be longer than every trip without it.

**Opening or closing a road**
- Traffic settles before the road changes. If some group has no route without the road, the change is refused and such a group is named. Any other road of the map can be changed.
- On the morning when a road opens, everybody keeps their route. If any driver can then gain, somebody switches. If not, nobody ever moves.
- On the morning when a road closes, each group's drivers who used it all move to one open route, the quickest by the previous morning's times. Nobody else moves that morning. If nobody used the road, nobody ever moves.

The proofs stop there, and don't reach the printed report or the picture. These are only tested:
- Reading the map and the options, the usual pace of one switch for every 50 commuters, which maps are over the limits on times, the order of the refusals, and that each switcher is drawn at random.
- Which files the picture may replace. A test saves another file under its name before each step that a run takes on the disk.
- Rounding times to be shown.
- The report's words and figures. That includes which two runs it compares for "slows everyone", printing the warning of luck, and the notes on unused roads. On small generated towns, some with divisors, some with a paradox and some that settle by luck, every line is compared with a model that counts the cars and works out the times for itself. The model takes the drivers' routes from the program. Another test checks those by trying every route for every driver.
- The report of a change, which is compared with that model too: the mornings' numbers, the journeys' averages, how many drivers are diverted, what the first driver saves and that they take the road, and who is said to be slower or quicker. So is its film, with the chart's mark, how long it lingers, when the last two lines appear and that no dot stays on a closed road.
- The picture, including that its second run of the chosen closure repeats the study's. Tests play the film and compare it with the same model, on every morning that it shows: the finding and its warning, the captions, the averages, each direction's cars and minutes, the roads' widths and colors, the list of routes, the dots' routes and the chart. Other tests go by Helvetica's widths. They check that long names stay distinct, that the title, the headings, the places' names and the listed routes fit, and that the finding and the warning stay whole and clear of the rest. A model of Unicode's rules for mixed directions checks that routes are seen home first. On random tangled towns, a test traces each label to its road. The dots' speeds, and that labels don't overlap, are checked on the textbook map alone, and in a cramped map labels and places can overlap. No test uses a real browser.
- A city of 40 roads, with 12 different divisors. A script checks its printed routes with a search of its own, and that the picture ends on the same traffic, for the study and for both kinds of change.

The proofs don't say how long the program takes, or that it never crashes. It checks as it goes for faults such as a number that's too large, and stops if it finds one. Refusing a map whose times could get that large is only tested.
