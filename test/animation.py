#!/usr/bin/env python3
# Plays the picture in a browser: in both views, an ant is always at the tip of the growing trail.
import os
import pathlib
import shutil
import subprocess
import sys

if not shutil.which("chromium"):
    pathlib.Path(os.environ["SKIP_FILE"]).write_text("there's no chromium")
    sys.exit(0)

CHECK = """
const svg = document.querySelector("svg");
const isShown = node => node == svg
  || getComputedStyle(node).display != "none" && isShown(node.parentNode);
const gap = (a, b) => Math.hypot(a.x - b.x, a.y - b.y);
const problems = [];
svg.pauseAnimations();
for (const view of ["#sheets", "#unrolled"]) {
  let lastTip = new DOMPoint();
  for (let time = 1.1; time < 18; time += 0.2) {
    svg.setCurrentTime(time);
    const line = [...svg.querySelectorAll(`${view} .trail`)]
      .findLast(each => gap(each.animatedPoints[0], each.animatedPoints[1]) > 0);
    const tip = line.animatedPoints[1].matrixTransform(line.getScreenCTM());
    const ants = [...svg.querySelectorAll(`${view} .walker`)].filter(isShown)
      .map(ant => new DOMPoint().matrixTransform(ant.getScreenCTM()));
    if (!ants.some(ant => gap(ant, tip) < 0.5)) problems.push(`${view} ${time}: no ant at the tip`);
    if (ants.length > (view == "#sheets" ? 3 : 1)) problems.push(`${view} ${time}: too many ants`);
    if (gap(tip, lastTip) < 1) problems.push(`${view} ${time}: the trail didn't grow`);
    lastTip = tip;
  }
}
document.body.textContent = `${problems.length} problems. ${problems.join(", ")}`;
"""

example = pathlib.Path(__file__).parent.parent / "examples" / "klein.txt"
subprocess.run([os.environ["PROGRAM"], example, "-o", "klein.svg"], check=True, capture_output=True)
svg = pathlib.Path("klein.svg").read_text("utf-8")
page = pathlib.Path("page.html").absolute()
script = f"onload = () => setTimeout(() => {{ {CHECK} }})"  # An SVG's clock starts after onload.
page.write_text(f"<meta charset=utf-8><body>{svg}<script>{script}</script>", "utf-8")
browser = ["chromium", "--headless", "--no-sandbox", "--user-data-dir=profile", "--dump-dom"]
browser.append("--virtual-time-budget=1000")
shown = subprocess.run(browser + [page.as_uri()], capture_output=True, timeout=120).stdout
if b"<body>0 problems." not in shown:
    sys.exit(f"the animation is wrong: {shown[:1000]}")
