.road { fill: #261a40 }
.paving { fill: none; stroke: #fff; stroke-opacity: 0.1; stroke-width: 0.03 }
.crowd { stroke: var(--costume); stroke-opacity: 0.4; stroke-width: 0.27; stroke-linecap: round }
.barrier { stroke: #8873b5; stroke-width: 0.06 }
.bunting { fill: var(--costume); opacity: 0.8 }
.lamp { fill: #fff5d6 }
