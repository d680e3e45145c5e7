<style>
text { font: 13px Helvetica, Arial, sans-serif; fill: #2b3140 }
path { fill: none; stroke-linejoin: round }
.paper { fill: #fdfbf6 }
.title { font-size: 28px; font-weight: bold }
.quiet { fill: #666d7c }
.sky { fill: #eef5fa }
.horizon { fill: none; stroke: #2b3140; stroke-width: 1.5 }
.grid { fill: none; stroke: #2b3140; stroke-opacity: .11 }
.tick { stroke: #2b3140 }
.hour { stroke: #2b3140; stroke-opacity: .5; stroke-width: .8 }
.wall { color: #cf8f74 }
.building { color: #9c9aa6 }
.deciduous { color: #9cc56b }
.evergreen { color: #3f8f6b }
.obstacle { opacity: .55 }
.obstacle .edge { stroke: #2b3140; stroke-width: 2 }
.obstacle .body { fill: currentColor }
.obstacle .trunk { stroke: #4a3421; stroke-width: 2 }
path.sunny, path.dappled { stroke: #f5a800; stroke-width: 3.6 }
path.dappled { stroke: #fff1bf }
path.dapples { stroke: #d98200; stroke-width: 3.2; stroke-dasharray: 0 6; stroke-linecap: round }
path.shaded { stroke: #46526e; stroke-width: 1.6 }
.middle, .label { text-anchor: middle }
.label { paint-order: stroke; stroke: #fdfbf6; stroke-width: 3; stroke-linejoin: round }
.compass { font-size: 20px; font-weight: bold }
.degrees { font-size: 10px; fill: #666d7c }
.month { font-size: 12px; font-weight: bold; fill: #9a5b00 }
.time { font-size: 12px; font-weight: bold }
.badge rect { fill: #fff; stroke: currentColor; stroke-width: 2.5 }
.badge text { font-size: 12px; font-weight: bold }
.heading { font-size: 18px; font-weight: bold }
.strong { font-weight: bold }
.faint { fill: #a9adb6 }
.end { text-anchor: end }
.rule { stroke: #2b3140; stroke-width: .8 }
rect.sunny { fill: #f5a800 }
rect.dappled { fill: url(#dapples) }
rect.shaded { fill: #46526e }
.leaf { fill: currentColor }
.bare { fill: #e6e3da }
.taken { fill: #a9adb6 }
.taken.most { fill: #c2452d }
</style>
<pattern id="dapples" width="5" height="5" patternUnits="userSpaceOnUse" patternTransform="rotate(45)">
<rect width="5" height="5" fill="#ffe9a3"/><circle cx="2.5" cy="2.5" r="1.3" fill="#d98200"/>
</pattern>
