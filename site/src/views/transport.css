.transport {
  display: flex;
  align-items: center;
  gap: 0.5rem;
  padding: 0.5rem 1rem;
  border-top: 1px solid var(--border);
}

.transport button { flex: none }
.play { width: 6rem }
.hint { flex: 1; line-height: 1.15 }

button[aria-pressed="true"] { background: var(--accent); color: var(--primary-text) }

.scrubber { display: grid; flex: 1; grid-template-columns: minmax(0, 1fr); align-items: center }
.scrubber > * { grid-area: 1 / 1 }
.scrubber input { z-index: 1; width: 100%; height: 2rem; margin: 0; opacity: 0; cursor: pointer }

.segments { position: relative; display: flex; height: 0.55rem; margin-inline: 0.5rem }
.segments span { flex-basis: 0; border-radius: 0.3rem; background: #6d58a3; outline: 1px solid var(--background) }
.segments .overrun { background: repeating-linear-gradient(120deg, #ffb04d 0 4px, #7a4a0c 4px 7px) }

.playhead { position: absolute; top: 50%; width: 1rem; height: 1rem; border-radius: 50%; background: var(--primary); translate: -50% -50% }
.scrubber:has(:focus-visible) .playhead { outline: 2px solid var(--foreground); outline-offset: 2px }

@media (width < 52rem) {
  .transport { gap: 0.15rem; padding-inline: 0.75rem }
}
