.transport {
  display: flex;
  flex-wrap: wrap;
  align-items: center;
  gap: 0.4rem 0.6rem;
  padding: 0.5rem 1rem;
  border-top: 1px solid var(--border);
}

.play { width: 6rem }
.hint { flex: 1 }
.length { margin: 0; color: var(--muted-foreground); font-size: 0.8rem }

.tempo { display: flex; align-items: center; gap: 0.35rem; color: var(--muted-foreground); font-size: 0.8rem; font-weight: normal }
.tempo input { width: 3.2rem; padding-inline: 0; text-align: center }

button[aria-pressed="true"] { background: var(--accent); color: var(--primary-text) }

.scrubber { display: grid; flex: 1; align-items: center; min-width: 9rem }
.scrubber > * { grid-area: 1 / 1 }

.segments { display: flex; height: 0.55rem; margin-inline: 0.5rem }
.segments span { flex-basis: 0; border-radius: 0.3rem; background: #6d58a3; outline: 1px solid var(--background) }
.segments .overrun { background: repeating-linear-gradient(120deg, #ffb04d 0 4px, #7a4a0c 4px 7px) }

.scrubber input { z-index: 1; width: 100%; height: 1.75rem; margin: 0; background: none; cursor: pointer }
.scrubber input::-webkit-slider-runnable-track { background: none }
.scrubber input::-moz-range-track { background: none }
.scrubber input::-moz-range-progress { background: none }
