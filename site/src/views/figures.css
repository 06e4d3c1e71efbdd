.skirt { fill: var(--costume); stroke: rgb(0 0 0 / 0.35); stroke-width: 0.02 }
.bodice { fill: color-mix(in oklab, var(--costume) 45%, #200a18); stroke: #fff8e0; stroke-width: 0.05 }
.swatch { width: 1.75rem; height: 1.75rem; flex: none }
.dots { stroke: var(--costume); stroke-width: 0.9; stroke-linecap: round }
.thumbnail { display: block; width: 100%; height: auto; background: #170e2b; border-radius: 0.35rem }
