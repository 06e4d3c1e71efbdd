.costumes { display: grid; grid-template-columns: repeat(3, 1fr); gap: 0.375rem }

.brush { position: relative; height: auto; padding: 0.3rem 0.4rem; gap: 0.35rem; justify-content: start }
.brush span { display: grid; text-align: start; font-size: 0.75rem; line-height: 1.2 }
.brush b { font-size: 0.95rem; font-variant-numeric: tabular-nums }

.brush .gap {
  position: absolute;
  inset: -0.45rem -0.25rem auto auto;
  padding: 0.05rem 0.35rem;
  border-radius: 1rem;
  background: #c92a2a;
  color: #fff;
  font-weight: 700;
}

.tools { display: flex; gap: 0.375rem }
.tools > button:not(.icon), .shape-button { flex: 1 }

button[aria-pressed="true"] {
  --chosen: var(--costume, var(--primary));
  border-color: var(--chosen);
  box-shadow: 0 0 0 1px var(--chosen);
  background: color-mix(in oklab, var(--chosen) 18%, var(--card));
}
