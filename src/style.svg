<style>
text { font-family: Helvetica, Arial, sans-serif; text-anchor: middle; fill: #22303f }
polygon, polyline { fill: none; stroke-linejoin: round; stroke-linecap: round }
.frame { fill: none; stroke: #c5ccd4; stroke-width: 2 }
.bold { font-weight: bold }
.quiet { fill: #5f6b78 }
.shaded { fill: #f4a93c }
.rim, .cut, .tick { stroke: #22303f }
.mark { fill: #22303f }
.large { stroke-width: 3.2 }
.large .tick { stroke-width: 2.4 }
</style>
