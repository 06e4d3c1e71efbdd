.bar { display: flex; flex-wrap: wrap; align-items: end; gap: 0.75rem; padding: 1rem 1rem 0 }
.bar label { width: 8.5rem; font-size: 0.8rem; font-weight: normal }
.bar .batch { width: 11rem }
.bar button { margin-inline-start: auto }

.alert, .empty { margin: 1rem 1rem 0 }

.cards { display: grid; grid-template-columns: repeat(auto-fill, minmax(min(23rem, 100%), 1fr)); gap: 1rem; padding: 1rem }

@media print {
  .bar, .alert { display: none }
  .cards { grid-template-columns: 1fr 1fr; gap: 4mm; padding: 0 }
}
