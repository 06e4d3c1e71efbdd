.edition-bar { display: flex; flex-wrap: wrap; align-items: center; justify-content: end; gap: 0.5rem 0.75rem; padding: 0.6rem 1rem; border-bottom: 1px solid var(--border) }
.upkeep { flex: 1 1 16rem }
.upkeep p { margin: 0 }
.upkeep p:first-child:not(.hint) { font-weight: 600 }

/* It lies over the stands, and a stroke may pass under it. */
.reprint-count { position: absolute; inset: auto auto 0.5rem 0.75rem; margin: 0; padding: 0.25rem 0.8rem; border-radius: 1rem; background: rgb(18 10 34 / 0.92); pointer-events: none }

@media (width < 52rem) {
  .reprint-count { inset-block-end: 0.15rem; padding-block: 0.1rem; font-size: 0.75rem }
}

@media print {
  .edition-bar, .reprint-count { display: none }
}
