.fields { display: grid; grid-template-columns: 1fr 1fr; gap: 0.5rem }
label { font-size: 0.8rem; font-weight: normal }
.hint { font-size: 0.8rem }
.tempo { display: flex; align-items: center; gap: 0.5rem }
.tempo input { width: 3.6rem; text-align: center }
.tempo::after { content: "bpm" / ""; color: var(--muted-foreground) }
