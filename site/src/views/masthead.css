.masthead {
  display: flex;
  align-items: center;
  gap: 0.25rem 1.5rem;
  padding: 0.4rem 1rem;
  border-bottom: 1px solid var(--border);
}

h1 { display: flex; align-items: center; gap: 0.5rem; margin: 0; font-size: 1.05rem; white-space: nowrap }
.actions { display: flex; gap: 0.25rem }
.title { width: 15rem; min-width: 0; margin-inline-start: auto; border-color: var(--border); background: none }

@media (width < 52rem) {
  .masthead { display: grid; grid-template-columns: auto 1fr auto; column-gap: 0.75rem; padding-inline: 0.75rem }
  h1 { grid-area: 1 / 1 / auto / 3; font-size: 0.9rem; white-space: normal }
  .actions { grid-area: 1 / 3; gap: 0 }
  .title { grid-area: 2 / 2 / auto / 4; width: 100% }
}

@media print {
  .masthead { display: none }
}
