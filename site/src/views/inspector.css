.name, .beats { display: flex; align-items: center; gap: 0.375rem }
.name input { flex: 1; min-width: 0; font-weight: 600 }

.beats label { display: block; flex: 1; min-width: 0; overflow-wrap: anywhere; font-weight: normal }
.beats input { flex: none; width: 3.2rem; padding-inline: 0; text-align: center }

.report {
  display: grid;
  gap: 0.4rem;
  justify-items: start;
  padding: 0.5rem 0.7rem;
  border-radius: var(--radius);
  background: color-mix(in oklab, currentColor 13%, transparent);
  font-size: 0.875rem;
}

.report p, .report ul { margin: 0; overflow-wrap: anywhere }
.report ul { padding-inline-start: 1.1rem; color: var(--foreground) }
