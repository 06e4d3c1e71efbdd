.masthead {
  display: flex;
  align-items: center;
  gap: 0.25rem 1.5rem;
  padding: 0.4rem 1rem;
  border-bottom: 1px solid var(--border);
}

h1 { display: flex; align-items: center; gap: 0.5rem; margin: 0; font-size: 1.05rem; white-space: nowrap }
.actions { display: flex; gap: 0.25rem }
.title { width: 15rem; min-width: 0; margin-inline-start: auto; border-color: var(--border); background: none }

@media print {
  .masthead { display: none }
}
