.help { width: min(40rem, 100vw - 2rem); max-width: none }
.top { display: flex; justify-content: space-between; align-items: center }
h2 { margin: 0 }
ol { display: grid; gap: 0.4rem; padding-inline-start: 1.3rem }

@media (width >= 40rem) {
  .keys { display: grid; grid-template-columns: 1fr 1fr; column-gap: 2rem }
}
