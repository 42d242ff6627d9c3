#!/usr/bin/env python3
# Plays pictures in a browser. In both views, an ant is always at the tip of the growing trail, and
# the style sheet makes each thing look as the legend says.
import os
import pathlib
import subprocess

from chromium import check_in_page, skip_without_chromium

skip_without_chromium()

# Each is a description, how long its walk lasts at least, whether the path closes, and whether its
# crossings are numbered.
WALKS = [
    ((pathlib.Path(__file__).parent.parent / "examples" / "klein.txt").read_text(), 18, True, True),
    ("sheets A B\nglue A.right B.left\nglue B.right A.left twist\nant B at 1/2 1/5 slope 1/5", 9, False, True),
    ("sheets A\nglue A.left A.right\nglue A.top A.bottom\nant A at 1/7 1/11 slope 200/299", 91, True, False),
]

CHECK = """
const svg = document.querySelector("svg");
const isShown = node => node == svg
  || getComputedStyle(node).display != "none" && isShown(node.parentNode);
const gap = (a, b) => Math.hypot(a.x - b.x, a.y - b.y);
const problems = [];
const loop = parseFloat(svg.querySelector("[keyTimes]").getAttribute("dur"));
svg.pauseAnimations();
for (const view of ["#sheets", "#unrolled"]) {
  let lastTip = new DOMPoint();
  for (let step = 0, time = 1.1; time < seconds; step++, time += 0.2) {
    svg.setCurrentTime(time + step % 2 * loop);  // Every other moment is in the second loop.
    const line = [...svg.querySelectorAll(`${view} .trail`)]
      .findLast(each => gap(each.animatedPoints[0], each.animatedPoints[1]) > 0);
    const tip = line.animatedPoints[1].matrixTransform(line.getScreenCTM());
    const ants = [...svg.querySelectorAll(`${view} .walker`)].filter(isShown)
      .map(ant => new DOMPoint().matrixTransform(ant.getScreenCTM()));
    if (!ants.some(ant => gap(ant, tip) < 0.5)) problems.push(`${view} ${time}: no ant at the tip`);
    if (ants.length > (view == "#sheets" ? 3 : 1)) problems.push(`${view} ${time}: too many ants`);
    if (gap(tip, lastTip) < 1) problems.push(`${view} ${time}: the trail didn't grow`);
    lastTip = tip;
  }
}

const all = selector => [...svg.querySelectorAll(selector)];
const sample = words => all("text").find(text => text.textContent == words).previousElementSibling;
const isDashed = node => getComputedStyle(node).strokeDasharray != "none";
const check = (isTrue, problem) => isTrue || problems.push(problem);
check(isDashed(sample("twisted seam")) && all(".twisted").every(isDashed), "a twist is solid");
check(![sample("plain seam"), ...all(".seam:not(.twisted)")].some(isDashed), "a plain seam is dashed");
for (const [words, property, alike, unlike] of [
  ["sheet and ant seen from behind", "fill", ".back", ".front"],
  ["leaf on its left", "color", ".trail.unmirrored", ".trail.mirrored"],
  ["mirrored: leaf on its right", "color", ".trail.mirrored", ".trail.unmirrored"],
]) {
  const matches = node => getComputedStyle(node)[property] == getComputedStyle(sample(words))[property];
  check(all(alike).every(matches) && !all(unlike).some(matches), `${alike} isn't as in the legend`);
}
const rings = all(".closed, .stopped");
check(rings.length == 2 && rings.every(ring => isDashed(ring) != closes), "the ring is wrong");

// With real fonts, each number is inside its badge, and each badge is clear of the labels.
svg.setCurrentTime(0.999 * loop);
const box = node => node.getBoundingClientRect();
const meet = (a, b) => a.left < b.right && b.left < a.right && a.top < b.bottom && b.top < a.bottom;
check(all("#sheets .badge").length > 0 == numbered && all(".badge").every(isShown), "numbers are wrong");
for (const badge of all(".badge")) {
  const disc = box(badge.querySelector("circle"));
  check(box(badge.querySelector("text")).width < disc.width, "a number is wider than its badge");
  check(!all(".label text").some(label => meet(disc, box(label))), "a number covers a label");
}

// The leaf is all that makes the ant reach further to one side of its path than to the other.
const art = svg.querySelector("#body").getBBox();
check(-art.y > 2 * (art.y + art.height), "the leaf isn't on the ant's left");
check(sample("leaf on its left").getCTM().d > 0, "the legend's ant is flipped");
check(sample("mirrored: leaf on its right").getCTM().d < 0, "the legend's mirrored ant isn't flipped");
document.body.textContent = `${problems.length} problems. ${problems.join(", ")}`;
"""

for description, seconds, closes, numbered in WALKS:
    command = [os.environ["PROGRAM"], "-", "-o", "walk.svg"]
    subprocess.run(command, input=description.encode(), check=True, capture_output=True)
    script = f"const seconds = {seconds}, closes = {str(closes).lower()}, numbered = {str(numbered).lower()};"
    script += f"onload = () => setTimeout(() => {{ {CHECK} }})"  # An SVG's clock starts after onload.
    failure = f"the picture is wrong for\n{description}"
    check_in_page("walk.svg", script, failure, "--virtual-time-budget=1000")
