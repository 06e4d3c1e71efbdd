path { fill: none; stroke-linecap: round; stroke-linejoin: round }

.routes { opacity: 0.65 }
.routes path { stroke: var(--costume); stroke-width: 0.07 }
.routes circle { fill: var(--costume) }

.performers { cursor: pointer }
.followed-route { stroke: #fff; stroke-width: 0.14 }
.spotlight { fill: rgb(255 255 255 / 0.15); stroke: #fff; stroke-width: 0.08; pointer-events: none }
