<style>
text { font-family: Helvetica, Arial, sans-serif; text-anchor: middle; fill: #22303f }
polygon, polyline { fill: none; stroke-linejoin: round; stroke-linecap: round }
.frame { fill: none; stroke: #c5ccd4; stroke-width: 2 }
.bold { font-weight: bold }
.quiet { fill: #5f6b78 }
.shaded { fill: #f4a93c }
.rim, .cut, .tick { stroke: #22303f }
.mark { fill: #22303f }
.large { stroke-width: 3.2 }
.large .tick { stroke-width: 2.4 }
.small { stroke-width: 1.5 }
.small .tick { stroke-width: 1 }
.held { fill: #fbdfb1 }
.compared { fill: #cfe6f7 }
.removed { fill: url(#hatching) }
.removed-edge { stroke: #c53030; stroke-width: 2.5 }
.added-edge { stroke: #9a4f00; stroke-width: 2.5 }
.tile { stroke: #1769aa; stroke-width: 1 }
.helper { stroke: #5f6b78; stroke-dasharray: 1 4 }
.base { stroke: #1769aa; stroke-width: 4 }
.height { stroke: #7b3fa0; stroke-width: 2.5; stroke-dasharray: 5 5 }
.center, .base-label text { fill: #1769aa }
.height-label text { fill: #7b3fa0 }
.height-label .patch { stroke: white; stroke-opacity: 0.85 }
.bar { stroke: #22303f; stroke-width: 1.2 }
.answer .bar { stroke-width: 4 }
.badge { fill: #22303f }
.badge-number { fill: white }
</style>
