#!/usr/bin/env python3
# Runs the built program on a city of 40 two-way roads and 6,000 commuters. It checks the printed
# routes against the map with a search of its own, that the picture ends on the same traffic, and
# that it's XML that can be played. Then it does the same for opening and closing one road. Most
# of the roads' times have no exact decimal.
import os
import random
import re
import subprocess
from collections import Counter
from fractions import Fraction
from itertools import cycle
from xml.etree import ElementTree

SIDE = 5
GROUPS = {("P00", "P44"): 3000, ("P04", "P40"): 2000, ("P42", "P02"): 1000}

rng = random.Random(1)
divisors = cycle([2000, 1500, 1700, 1800, 1900, 2100, 2200, 2300, 2600, 2900, 3100, 3700])
places = {f"P{x}{y}": (x, y) for x in range(SIDE) for y in range(SIDE)}
roads = {
    f"{a}-{b}": (a, b, rng.randint(0, 12), rng.randint(0, 20), next(divisors))
    for a, (x, y) in places.items()
    for b in (f"P{x + 1}{y}", f"P{x}{y + 1}")
    if b in places
}

with open("city.map", "w") as file:
    for name, (x, y) in places.items():
        print(f"place {name}: {x}, {y}", file=file)
    for name, (a, b, fixed, growth, divisor) in roads.items():
        print(f"road {name}: {a} <-> {b}: {fixed} + {growth} n/{divisor}", file=file)
    for (home, work), size in GROUPS.items():
        print(f"commuters {home} -> {work}: {size}", file=file)


# Returns the report's sections and the picture.
def run(*options):
    command = [os.environ["PROGRAM"], "city.map", "city.svg", *options]
    report = subprocess.run(command, check=True, capture_output=True, encoding="utf-8").stdout
    return report.split("\n\n"), ElementTree.parse("city.svg")


def time(lane, cars):
    _, _, fixed, growth, divisor = roads[lane[0]]
    return fixed + Fraction(growth * cars, divisor)


def far_end(road, here):
    a, b, *_ = roads[road]
    return {a: b, b: a}[here]


def quickest(home, work, cost, closed):
    best = {home: 0}
    for _ in places:
        for road in roads.keys() - {closed}:
            for here in set(roads[road][:2]) & best.keys():
                arrival = best[here] + cost((road, here))
                there = far_end(road, here)
                best[there] = min(arrival, best.get(there, arrival))
    return best[work]


def check_routes(table, closed):
    flows, cars, members = [], Counter(), Counter()
    rows = re.findall(r"(\w+) → (\w+) +([\d,]+) +([\d.]+)  (.+)", table)
    for home, work, count, trip, names in rows:
        drivers, here, lanes = int(count.replace(",", "")), home, []
        for road in names.split(", "):
            assert road != closed
            lanes.append((road, here))
            cars[road, here] += drivers
            here = far_end(road, here)
        assert here == work
        members[home, work] += drivers
        flows.append((home, work, lanes, Fraction(trip)))

    assert members == GROUPS
    for home, work, lanes, printed in flows:
        trip = sum(time(lane, cars[lane]) for lane in lanes)
        assert abs(trip - printed) <= Fraction(1, 200)
        if_moved = lambda lane: time(lane, cars[lane] + (lane not in lanes))
        assert quickest(home, work, if_moved, closed) == trip

    return cars


def shown(minutes):
    hundredths = int(minutes * 100 + Fraction(1, 2))
    return f"{hundredths // 100:,}.{hundredths % 100:02}"


# The words that a viewer shows if it can't animate.
def still_texts(element):
    if element.get("display") == "none":
        return []
    if element.tag.endswith("}text"):
        return [element.text]
    return [words for child in element for words in still_texts(child)]


def check_panel(panel, table, closed):
    cars, texts = check_routes(table, closed), still_texts(panel)
    for road, (a, b, *_) in roads.items():
        below = texts[texts.index(road) + 1 :]
        if road == closed:
            assert below[0] == "closed"
            continue
        arrows = "→←" if places[a][1] == places[b][1] else "↑↓"
        for line, arrow, lane in zip(below, arrows, [(road, a), (road, b)]):
            load = "1 car" if cars[lane] == 1 else f"{cars[lane]:,} cars"
            assert line == f"{arrow} {load} · {shown(time(lane, cars[lane] or 1))} min"

    average = shown(sum(n * time(lane, n) for lane, n in cars.items()) / sum(GROUPS.values()))
    assert table.split()[-1] == average
    assert texts[texts.index("average trip") - 1] == f"{average} min"


# A browser ignores an animation whose times go backward, or don't pair up with its values.
def check_animations(picture):
    animations = [part for part in picture.iter() if part.get("keyTimes")]
    assert len(animations) > 100
    for animation in animations:
        times = [float(share) for share in animation.get("keyTimes").split(";")]
        assert times == sorted(times) and times[0] == 0 and times[-1] <= 1
        assert len(times) == len(animation.get("values").split(";"))


(_, open_table, _, closed_table, _), picture = run()
chosen = re.match(r"With (\S+) closed", closed_table)[1]
open_panel, closed_panel, _ = picture.findall("{*}g")
check_panel(open_panel, open_table, None)
check_panel(closed_panel, closed_table, chosen)
check_animations(picture)

for option, start, closed_before, closed_after in [
    ("--open", closed_table, chosen, None),
    ("--close", open_table, None, chosen),
]:
    (_, before, after, _, conclusion), picture = run(option, chosen)
    assert before.splitlines()[1:] == start.splitlines()[1:]
    last_lines, changed_panel, unchanged_panel, _ = picture.findall("{*}g")
    check_panel(changed_panel, after, closed_after)
    check_panel(unchanged_panel, before, closed_before)
    assert still_texts(last_lines) == conclusion.splitlines()
    check_animations(picture)
