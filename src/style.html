<style>
text { font: 13px Helvetica, Arial, sans-serif; fill: #6b6458 }
path { fill: none; stroke-linecap: round; stroke-linejoin: round }
.paper { fill: #fbf7ee }
.title { font: bold 26px Georgia, serif; fill: #2f2b27 }
.scenery { stroke: #2f2b27; stroke-width: 2.5 }
.hatch { stroke: #b9b09f }
.pin { stroke: #2a7f62; stroke-width: 2 }
.ring text { font-size: 11px; font-weight: bold; text-anchor: middle }
.mark circle { fill: #2a7f62 }
.mark text { fill: #fff }
.ball ellipse { fill: #e4572e; stroke: #2f2b27; stroke-width: 1.5 }
.ball path { fill: #ffe9b8 }
.action { stroke: #8d8678; stroke-width: .7 }
.dots { stroke: #55647a; stroke-width: 3 }
.inbetween > * { fill: #4f8fc9; fill-opacity: .04; stroke: #3f7fba; stroke-opacity: .8; stroke-width: .8 }
.inbetween path { display: none }
.key circle, .key ellipse { fill: #f6c35b; stroke: #2f2b27; stroke-width: 1.2 }
.contact circle, .contact ellipse { fill: #e4572e; stroke: #2f2b27; stroke-width: 1.2 }
.key ellipse, .contact ellipse { fill-opacity: .8 }
.key path, .contact path { fill: #fff6e0 }
.faint ellipse { fill-opacity: .3; stroke-opacity: .55; stroke-width: .8 }
.faint path { fill: none }
.ring.key circle { fill: #fff; stroke: #c98f14; stroke-width: 1.6 }
.ring.contact circle { fill: #fff; stroke: #e4572e; stroke-width: 1.6 }
.key text, .contact text { fill: #2f2b27; font-size: 10px }
.heading { font: bold 19px Georgia, serif; fill: #2f2b27 }
.caption { fill: #2f2b27 }
.ruler { stroke: #2f2b27; stroke-width: 1.2 }
.steps { stroke: #4f8fc9 }
.tick { font-size: 10px; text-anchor: middle }
.guide { opacity: .35 }
.counter { font-size: 18px; text-anchor: end }
</style>
