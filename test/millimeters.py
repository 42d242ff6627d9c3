#!/usr/bin/env python3
# Reads stories in millimeters back with Python's own fractions. Each has to be the story without
# --mm, word for word, and its picture the same picture. The walks include the largest numbers.
import os
import pathlib
import re
import subprocess
from fractions import Fraction

EXAMPLES = pathlib.Path(__file__).parent.parent / "examples"
DISTANCE = re.compile(r"(\d+ \d+/\d+|\d+/\d+|\d+\.[1-9]|\d+) mm")
FONT_SIZE = re.compile(r" font-size=['\"][\d.]+['\"]")


def story_and_picture(description, *options):
    command = [os.environ["PROGRAM"], "-", "-o", "walk.svg", *options]
    ran = subprocess.run(command, input=description.encode(), check=True, capture_output=True)
    return ran.stdout.decode(), FONT_SIZE.sub("", pathlib.Path("walk.svg").read_text("utf-8"))


def in_fractions(text, width):
    def share(match):
        distance = sum(map(Fraction, match[1].split()))
        assert ("/" in match[1]) == ((10 * distance).denominator > 1), match[0]
        return str(distance / width)

    return DISTANCE.sub(share, text)


def check(description, widths):
    plain_story, plain_picture = story_and_picture(description)
    for width in widths:
        story, picture = story_and_picture(description, "--mm", str(width))
        surface, walk = story.split(f"Each sheet is {width} mm wide.\n")
        assert surface + in_fractions(walk, width) == plain_story, (description, width)
        assert in_fractions(picture, width) == plain_picture, (description, width)
        assert not re.search(r" at \(?\d+/\d+(?!\d| mm)", walk + picture), (description, width)


for example in sorted(EXAMPLES.glob("*.txt")):
    check(example.read_text(), [1, 7, 120, 200, 999, 1000])

KLEIN = "sheets A\nglue A.right A.left twist\nglue A.top A.bottom\nant A at"
check(f"{KLEIN} 1/4 1/3 slope 5000/5003", [1000])
check(f"{KLEIN} 1/2 4611686018427387902/4611686018427387903 slope 1", [1, 1000])
check("sheets A\nant A at 1/4611686018427387903 1/2 slope 1", [1, 1000])
