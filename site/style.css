@import "stet/look";

@palette { color: #2f6b3c; gray: warm }

:root {
  --font-heading: "Iowan Old Style", "Palatino Linotype", Palatino, Georgia, "Liberation Serif", serif;
  --radius: 10px;
  --paper: light-dark(#faf5e8, #100f0d);
  --meal: light-dark(#2f7d3a, #86cf86);
  --rain: light-dark(#2b6d9e, #83c3f2);
  --cost: light-dark(#b03434, #f59a8f);
}

html, body { background: var(--paper) }
h1, h2, h3, p, dl, dd, figure { margin: 0 }
h1, h2, h3 { font-family: var(--font-heading) }

.page { max-width: 86rem; margin: 0 auto; padding: 0.75rem clamp(0.75rem, 2vw, 1.5rem) 1.5rem }
.masthead { display: flex; flex-wrap: wrap; align-items: center; gap: 0.25rem 2rem; margin-bottom: 0.9rem }
.masthead h1 { font-size: 1.7rem; font-style: italic; color: var(--primary-text) }
.calendar { margin-inline-start: auto; color: var(--muted-foreground) }
.calendar strong { color: var(--foreground) }
.masthead [role="tablist"] { margin: 0 }
.unreadable { margin-bottom: 0.9rem }
main [role="tabpanel"] { margin: 0; padding: 0 }
/* The warning about a failed save stays, so there's room to scroll clear of it. */
.page.unsaved { padding-bottom: 7rem }

@media (max-width: 40rem) {
  .masthead { column-gap: 0.5rem }
  .masthead h1 { font-size: 1.3rem }
  .masthead [role="tablist"] { order: 1; flex-basis: 100%; justify-content: space-between }
  .calendar { font-size: 0.8rem }
  .calendar strong { font-weight: 600 }
}
