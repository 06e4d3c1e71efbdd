@import "stet/look";

@palette { color: #f5b819; gray: neutral }

/* The parade is at night, so the screen is always dark. Paper stays light. */
@media screen {
  :root, :root .dark {
    --background: #150d26;
    --card: #1f1535;
    --popover: #271b42;
    --muted: #2c2048;
    --accent: #362858;
    --secondary: #2c2048;
    --border: #392b59;
    --input: #8173a3;
    --muted-foreground: #b9aed0;
  }
}

:root { --radius: 0.6rem; --font-size: 0.9375rem }

.costume-gold { --costume: #ffc933 }
.costume-green { --costume: #2fd27a }
.costume-blue { --costume: #45a8ff }
.costume-white { --costume: #f6f1ff }
.costume-pink { --costume: #ff6ec0 }
.costume-red { --costume: #ff4f3a }

[data-tone="good"] { color: #6fe3a1 }
[data-tone="late"] { color: #ffb04d }
[data-tone="bad"] { color: #ff9090 }
[data-tone="unknown"] { color: var(--muted-foreground) }

@media screen {
  .app { display: grid; grid-template: auto minmax(0, 1fr) / minmax(0, 1fr); height: 100dvh }
  .screen { height: 100%; overflow-y: auto }
}

.screen { margin: 0; padding: 0 }

.workshop {
  display: grid;
  grid-template: "theater sidebar" minmax(0, 1fr) "timeline timeline" auto / minmax(0, 1fr) 20rem;
  height: 100%;
}

.theater { grid-area: theater; display: grid; grid-template: minmax(0, 1fr) auto / minmax(0, 1fr) }

.sidebar { grid-area: sidebar; overflow-y: auto; border-left: 1px solid var(--border); background: var(--card) }
.sidebar section { display: grid; gap: 0.5rem; padding: 0.8rem 1rem; border-bottom: 1px solid var(--border) }
.sidebar h2 { display: flex; justify-content: space-between; align-items: baseline; margin: 0; font-size: 0.95rem }
.sidebar h2 small { color: var(--muted-foreground); font-weight: normal }

.hint { margin: 0; color: var(--muted-foreground); font-size: 0.85rem }

.file-menu { --popover-width: 13rem; gap: 0; padding: 0.3rem }
.file-menu button { justify-content: start; width: 100% }
.shape-menu .thumbnail { width: 3.6rem; height: auto }

/* On a narrow or low screen, the parts go one below another and the whole page scrolls. */
@media screen and ((width < 52rem) or (height < 32rem)) {
  .app, .screen, .workshop { display: block; height: auto; overflow: visible }
  .theater { grid-template-rows: min(72vw, 80dvh) auto }
  .sidebar { border: 0 }
}

@media print {
  /* This is small enough for four cards of a short parade to share a sheet. */
  :root { font-size: 13px }

  /* The avenue is printed as its formation alone. */
  .workshop { display: block }
  .workshop .sidebar, .workshop .timeline, .workshop .transport { display: none !important }
}
