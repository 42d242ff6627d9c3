#!/usr/bin/env python3
# Shows maps in a browser, with its real fonts and line widths. Labels cover nothing, marks don't
# overlap, and pointing at a mark finds its row.
import os
import subprocess

from chromium import check_in_page, skip_without_chromium

skip_without_chromium()

# From this start, slopes have all three endings, and some come back mirrored.
DESCRIPTION = """sheets A B
glue A.right A.left twist
glue A.top B.left twist
glue A.bottom B.right
ant A at 1/4 1/2"""

CHECK = """
const problems = new Set();
const check = (isTrue, problem) => isTrue || problems.add(problem);
const all = selector => [...document.querySelectorAll(selector)];
const box = node => node.getBoundingClientRect();
const meet = (a, b) => a.left < b.right && b.left < a.right && a.top < b.bottom && b.top < a.bottom;

// Every mark is given the room of a ring, whether or not it has one.
const ring = document.querySelector(".mark .ring");
const width = parseFloat(getComputedStyle(ring).strokeWidth);
const radius = (ring.r.baseVal.value + width / 2) * ring.getScreenCTM().a;
const marks = all(".mark");
const centers = marks.map(mark => new DOMPoint().matrixTransform(mark.getScreenCTM()));
const isClear = (rect, {x, y}) =>
  Math.hypot(Math.max(rect.left - x, 0, x - rect.right), Math.max(rect.top - y, 0, y - rect.bottom)) > radius;
marks.forEach((mark, index) => {
  const {x, y} = centers[index];
  for (let other = 0; other < index; other++) {
    check(Math.hypot(centers[other].x - x, centers[other].y - y) > 2 * radius, "marks overlap");
  }

  const shape = mark.querySelector("[fill]"), {left, right, top, bottom} = box(shape);
  check(Math.max(x - left, right - x, y - top, bottom - y) < radius, "a shape is too large");
  if (index % reach == 0) {
    check(document.elementFromPoint(x, y)?.parentNode == mark, "a mark can't be pointed at");
  }
});

const texts = all("text"), lines = all(".rule, .axis").map(box);
const panel = box(document.querySelector("#slopes .panel"));
check(all(".mark text").length == (reach <= 5 ? marks.length : 0), "the labels are wrong");
for (const text of all(".mark text, .tick")) {
  const rect = box(text);
  check(centers.every(center => isClear(rect, center)), `${text.textContent} covers a mark`);
  check(!lines.some(line => meet(rect, line)), `${text.textContent} covers a line`);
  check(panel.left < rect.left && rect.right < panel.right, `${text.textContent} sticks out`);
}

for (const text of all("#slopes text, #legend text")) {
  const rect = box(text);
  check(!texts.some(other => other != text && meet(rect, box(other))), `${text.textContent} covers text`);
}

document.body.textContent = `${problems.size} problems. ${[...problems].join(", ")}`;
"""

for reach in [1, 5, 12, 50]:
    command = [os.environ["PROGRAM"], "-", "--survey", str(reach), "-o", "map.svg"]
    subprocess.run(command, input=DESCRIPTION.encode(), check=True, capture_output=True)
    script = f"const reach = {reach}; onload = () => {{ {CHECK} }}"
    check_in_page("map.svg", script, f"the map of {reach} is wrong", "--window-size=1200,1200")
