<style>
.rule { stroke: #e4e1d9; stroke-width: .6 }
.axis { stroke: #8a857a; stroke-width: 1.2 }
.tick { fill: #6b675f; font-size: 12px }
.tick, .origin text { text-anchor: middle; dominant-baseline: central }
.origin circle { fill: #fff }
.ring { fill: #fff; stroke: #a3122b; stroke-width: 2.2 }
.start { stroke: #2b2a28; stroke-width: 2.4; stroke-linecap: round }
</style>
