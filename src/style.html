<style>
text { font: 13px Helvetica, Arial, sans-serif; fill: #6b6458 }
path { fill: none; stroke-linecap: round; stroke-linejoin: round }
.paper { fill: #fbf7ee }
.title { font: bold 26px Georgia, serif; fill: #2f2b27 }
.scenery { stroke: #2f2b27; stroke-width: 2.5 }
.hatch { stroke: #b9b09f }
.pin { stroke: #2a7f62; stroke-width: 2 }
.ring text { font-size: 11px; font-weight: bold; text-anchor: middle }
.mark circle { fill: #2a7f62 }
.mark text { fill: #fff }
.ball ellipse { fill: #e4572e; stroke: #2f2b27; stroke-width: 1.5 }
.ball path { fill: #ffe9b8 }
.counter { font-size: 18px; text-anchor: end }
</style>
