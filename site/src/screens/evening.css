.evening { width: min(44rem, 100vw - 1.5rem); max-width: none }
h2 { font-size: 1.6rem; font-style: italic }
.gain { color: var(--meal) }
.loss { color: var(--cost) }
.night-news { margin: 0; padding: 0; list-style: none }
.night-news:empty { display: none }
.small-print { margin-top: 0.6rem; font-size: 0.85rem; color: var(--muted-foreground) }

@media (max-width: 40rem) {
  .evening { padding-inline: 0.75rem }
  .evening :global(:is(th, td)) { padding-inline: 0.15rem; font-size: 0.72rem }
  /* "Rain snaps" takes two lines, or it would push the energy out of sight. */
  .evening :global(th) { font-size: 0.65rem; white-space: normal; vertical-align: bottom }
}

/* Here each name has a line to itself, which leaves the whole width to the figures. */
@media (max-width: 28rem) {
  .evening :global(table) { display: grid; grid-template-columns: repeat(7, auto) }
  .evening :global(:is(thead, tbody, tr)) { display: grid; grid-column: 1 / -1; grid-template-columns: subgrid }
  .evening :global(:is(th, td)) { height: auto; padding: 0 0.1rem 0.3rem; align-content: end }
  .evening :global(tr > :first-child) { grid-column: 1 / -1; padding-block: 0.3rem 0 }
  .evening :global(tr > :first-child:not(:only-child)) { border: none; box-shadow: none }
}
