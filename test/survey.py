#!/usr/bin/env python3
# Runs the largest surveys. Rows are compared with the stories that their slopes get alone, and
# lengths are measured from those stories with Python's own fractions.
import math
import os
import pathlib
import re
import subprocess
import xml.etree.ElementTree as xml
from fractions import Fraction

EXAMPLES = pathlib.Path(__file__).parent.parent / "examples"
SLOPES = sorted(
    ((rise, run) for rise in range(-50, 51) for run in range(-50, 51) if math.gcd(rise, run) == 1),
    key=lambda slope: math.atan2(*slope) % math.tau,
)


def paragraphs(description, *options):
    command = [os.environ["PROGRAM"], "-", *options]
    ran = subprocess.run(command, input=description.encode(), check=True, capture_output=True)
    return ran.stdout.decode().split("\n\n")


def on_edge(side, at):
    at = Fraction(at)
    return {"left": (0, at), "right": (1, at), "bottom": (at, 0), "top": (at, 1)}[side]


def crossings(count):
    return f"{count:,} crossing{'' if count == 1 else 's'}"


def written(multiple, square):
    whole = max(root for root in range(1, 71) if square % root**2 == 0)
    multiple, square = multiple * whole, square // whole**2
    if square == 1:
        return f"{multiple}"
    if multiple.denominator > 1:
        return f"({multiple})√{square}"
    return f"{'' if multiple == 1 else multiple}√{square}"


def row_from_story(description, rise, run):
    _, walk, verdict = paragraphs(f"{description} slope {rise}/{run}")
    start = tuple(map(Fraction, re.search(r"at \((.*), (.*)\)", walk).groups()))
    points, back = [start], ""
    for line in walk.splitlines()[1:]:
        if line.startswith("   It passes"):
            if "mirrored" in line and not back:
                back = f", back mirrored after {crossings(len(points) // 2)}"
        else:
            points += [on_edge(*place) for place in re.findall(r"\.(\w+) at ([\d/]+)", line)]

    if corner := re.search(r"stops at the (\w+) (\w+) corner of \w+", verdict):
        ending, end = corner[0], (int(corner[2] == "right"), int(corner[1] == "top"))
    elif edge := re.search(r"stops on \w+\.(\w+) at ([\d/]+)", verdict):
        ending, end = edge[0], on_edge(edge[1], edge[2])
    else:
        ending, end = "closes", start

    # However it's turned, a whole rise and run take the ant |rise| + |run| along the two axes.
    legs = zip(points[::2], points[1::2] + [end])
    moved = sum(abs(last[0] - first[0]) + abs(last[1] - first[1]) for first, last in legs)
    length = written(Fraction(moved) / (abs(rise) + abs(run)), rise**2 + run**2)
    mirrored = ", ends mirrored" if "so it's mirrored" in verdict else ""
    return f"{rise}/{run} {ending}: {crossings(len(points) // 2)}, length {length}{back}{mirrored}"


def check(description):
    _, listing, summary = paragraphs(description, "--survey", "50", "-o", "map.svg")
    rows = listing.splitlines()[1:]
    assert [row.split()[0] for row in rows] == [f"{rise}/{run}" for rise, run in SLOPES]
    marks = xml.parse("map.svg").findall(".//*[@class='mark']")
    assert [mark[0].text for mark in marks] == rows
    for row, slope in list(zip(rows, SLOPES))[::43]:
        assert row == row_from_story(description, *slope), row

    squares = {}
    for row in rows:
        if closed := re.match(r"(\S+) closes: .*length (\d*)√?(\d*)", row):
            squares[closed[1]] = int(closed[2] or 1) ** 2 * int(closed[3] or 1)
    least = min(squares.values())
    ties = ", ".join(slope for slope, square in squares.items() if square == least)
    assert summary.endswith(f"with slopes {ties}.\n"), summary


for example in sorted(EXAMPLES.glob("*.txt")):
    check(example.read_text().rpartition(" slope")[0])

# This start is as large as a survey of 50 allows, and its lengths don't fit in 64 bits.
seams = "glue A.right A.left twist\nglue A.top B.left twist\nglue A.bottom B.right"
check(f"sheets A B\n{seams}\nant A at 1/{(2**63 - 1) // 100} 1/2")
