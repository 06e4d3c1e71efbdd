.stage {
  display: block;
  width: 100%;
  height: 100%;
  background: #120a22;
  user-select: none;
  touch-action: none;
}

.frame { position: relative }

.captions { position: absolute; inset: 0.5rem 0.75rem auto; display: flex; justify-content: space-between; align-items: start; gap: 0.5rem }
.captions.below { inset: auto 0.75rem 0.5rem; justify-content: center; align-items: center }
.captions button { flex: none }
.captions select { flex: none; width: auto; height: 1.9rem; min-height: 0; padding-block: 0; background-color: var(--card); font-size: 0.85rem }

.caption { margin: 0; padding: 0.25rem 0.8rem; border-radius: 1rem; background: rgb(18 10 34 / 0.92); font-variant-numeric: tabular-nums }
.caption b { margin-inline-end: 0.4rem }
.note { font-size: 0.85rem }

@media (width < 52rem) {
  .caption { font-size: 0.75rem }
  .captions { inset-block-start: 0.2rem }
  .captions.below { inset-block: auto 0.15rem }
}
