<style>
text { font-family: "Helvetica Neue", Arial, sans-serif; fill: #2b2a28 }
.page { fill: #f1efe9 }
.panel { fill: #fff }
.title { font-weight: bold }
.quiet, .label text { fill: #6b675f }
.name, .label text { text-anchor: middle; dominant-baseline: central }
.name, .wedge { fill: #6b5a2e; fill-opacity: .2; font-weight: bold }
.front { fill: #fdf6dc }
.back { fill: #fbdfdc }
.free { stroke: #8a857a; stroke-width: .7 }
.seam { stroke-width: 2.4 }
.twisted { stroke-dasharray: 5.5 5 }
.unmirrored { color: #1d4f9e }
.mirrored { color: #cf2440 }
.trail { fill: none; stroke: currentColor; stroke-width: 2 }
.ghost { color: #55524b; opacity: .28 }
.closed { fill: #58b947; fill-opacity: .15; stroke: #2c7a2a }
.stopped { fill: #fff; fill-opacity: .6; stroke: #2b2a28; stroke-dasharray: 3 2.1 }
.route { fill: none; stroke: currentColor; stroke-opacity: .45; stroke-dasharray: 2 3 }
.badge circle { fill: currentColor; stroke: #fff }
.badge text { fill: #fff; font-size: 10px; font-weight: bold; text-anchor: middle }
.alert { fill: #cf2440 }
</style>
