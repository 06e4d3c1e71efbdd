/* A card is paper, on the screen too. */
.dancer-card {
  display: flex;
  flex-direction: column;
  gap: 0.45rem;
  padding: 0.7rem 0.8rem;
  border: 1px solid #b8b0c4;
  border-top: 0.4rem solid var(--costume);
  border-radius: 0.5rem;
  background: #fffdf8;
  color: #1e1630;
  font-size: 0.8rem;
  overflow-wrap: anywhere;
  break-inside: avoid;
  print-color-adjust: exact;
}

@media screen {
  .dancer-card { content-visibility: auto; contain-intrinsic-height: auto 32rem }
}

header { display: flex; align-items: center; gap: 0.5rem }
header span { margin-inline-start: auto; color: #5b526e; text-align: end }
h2, h3, p { margin: 0; color: inherit }
h2 { font-size: 1.1rem; white-space: nowrap }
h3 { font-size: 0.875rem }
.owner { float: right; margin-inline-start: 0.5rem; color: #5b526e; font-size: 0.68rem }
.mark { flex: none; padding: 0 0.4rem; border: 1px solid; border-radius: 0.25rem; white-space: nowrap }
.mark.draft { border-style: dashed; color: #a3200f }
.intro { display: flex; align-items: center; justify-content: space-between; gap: 0.5rem }
button { flex: none; background: #ebe4f3; color: inherit }
button:enabled:hover { background: #ddd6e6 }
.unfinished { font-weight: 700 }

/* These have no number of their own, so they stay on a sheet with the last change. */
.unfinished, footer { break-before: avoid; break-inside: avoid }

section { display: grid; grid-template-columns: 3.1rem 1fr; gap: 0.6rem; padding-top: 0.45rem; border-top: 1px solid #ddd6e6; break-inside: avoid }
section svg { width: 100%; height: auto; border-radius: 0.25rem; background: #f1ecf6 }
path { fill: none; stroke-linecap: round; stroke-linejoin: round }
.others { stroke: #c5bcd4; stroke-width: 0.7 }
.way { stroke: #1e1630; stroke-width: 0.4 }
circle { fill: var(--costume); stroke: #1e1630; stroke-width: 0.3 }

.beats { display: flex; flex-wrap: wrap; row-gap: 0.2rem; margin: 0.25rem 0 0; padding: 0; list-style: none }

.beats li {
  width: calc(0.25rem + var(--pace) * 0.85rem);
  margin: 0 -1px 0 0;
  border: 1px solid #b8b0c4;
  font-size: 0.85rem;
  font-weight: 700;
  line-height: 1.35;
  text-align: center;
  white-space: nowrap;
}

.beats li::before { content: counter(list-item); display: block; color: #5b526e; font-size: 0.55rem; font-weight: normal }
.beats .marching { background: #ebe4f3 }

footer { display: flex; flex-wrap: wrap; gap: 0 0.6rem; margin-top: auto; color: #5b526e; font-size: 0.68rem }

@media print {
  button { display: none }
}
