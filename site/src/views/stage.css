.stage { display: block; width: 100%; height: 100%; background: #120a22; user-select: none }

.rulers rect, .rulers path { fill: none; stroke: #ffd76a; stroke-opacity: 0.55; stroke-width: 0.04 }
.rulers path { stroke-width: 0.12; stroke-linecap: round; stroke-linejoin: round }
.rulers text { fill: #c3b6dc; font-size: 0.36px; text-anchor: middle; dominant-baseline: central }
