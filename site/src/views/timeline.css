.timeline {
  grid-area: timeline;
  display: flex;
  align-items: center;
  gap: 1rem;
  padding: 0.7rem 1rem;
  overflow: auto hidden;
  scroll-padding-inline: 6rem 7.5rem;
  border-top: 1px solid var(--border);
}

.timeline :global(ul) { display: flex; flex: none; flex-wrap: nowrap; gap: 0 }
.timeline :global(li) { position: relative; display: flex; flex: none; gap: 0; padding: 0; border: 0; background: none }

.timeline :global(.sortable-handle) { position: absolute; z-index: 1; inset: auto 0.2rem 0.2rem auto }

.tile { display: grid; grid-template-columns: minmax(0, 1fr); gap: 0; width: 8.6rem; padding: 0.25rem; border: 2px solid var(--border); border-radius: var(--radius); background: var(--card) }
.tile[aria-current="true"] { border-color: var(--primary) }
.tile span { padding: 0.2rem 1.5rem 0 0.25rem; overflow: hidden; font-size: 0.85rem; text-align: start; text-overflow: ellipsis; white-space: nowrap }

.change { display: grid; grid-template-columns: 1fr; gap: 0.35rem; width: 5.4rem; padding: 0.5rem 0.3rem; text-align: center }
.change.playing { border-radius: var(--radius); background: var(--accent) }
.change b { color: var(--foreground); font-size: 0.85rem }
.change small { color: inherit; font-size: 0.75rem; white-space: normal }
.arrow { height: 0.6rem; margin: 0 0.3rem; background: currentColor; clip-path: polygon(0 40%, 86% 40%, 86% 0, 100% 50%, 86% 100%, 86% 60%, 0 60%) }

/* The button stays in reach when the row scrolls, and its shadow hides what passes under it. */
.add {
  position: sticky;
  right: 0;
  z-index: 2;
  flex: none;
  flex-direction: column;
  width: 5.6rem;
  height: 7.2rem;
  padding: 0 0.5rem;
  border: 2px dashed var(--border);
  background: var(--background);
  box-shadow: 0.5rem 0 0 0.8rem var(--background);
  font-size: 0.85rem;
  line-height: 1.2;
  white-space: normal;
}
