text { fill: #d3c8e8; font-size: 0.38px; text-anchor: middle; dominant-baseline: central }

.rulers rect, .rulers path { fill: none; stroke: #ffd76a; stroke-opacity: 0.55; stroke-width: 0.04 }
.rulers path { stroke-width: 0.12; stroke-linecap: round; stroke-linejoin: round }

.canvas { fill: transparent; cursor: crosshair; outline: none }
.canvas.moving { cursor: grab }

.cursor { opacity: 0; pointer-events: none }
.cursor rect { fill: none; stroke: #fff; stroke-width: 0.06 }
.canvas:hover + .cursor, .canvas:focus-visible + .cursor { opacity: 1 }
