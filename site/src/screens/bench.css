header { display: flex; flex-wrap: wrap; align-items: center; justify-content: space-between; gap: 0.25rem 1rem }
h2 { font-size: 1.3rem }

.bench { display: grid; grid-template-columns: repeat(var(--across, 6), minmax(0, 1fr)); gap: 0.6rem }
.bench :global(button) { white-space: normal }

.moves { display: flex; flex-wrap: wrap; gap: 0.3rem }
.moves :global(button) { flex: 1 1 auto; padding-inline: 0.4rem }
/* These can still be pressed, and then say why the move is refused. */
.moves :global(.refused) { opacity: 0.5 }

/* With six across, the gaps keep each sleeper's card under its place in the frame. */
@media (max-width: 78rem) { .bench { --across: 4 } .bench > :global(.gap) { display: none } }
@media (max-width: 50rem) { .bench { --across: 3 } }
@media (max-width: 38rem) { .bench { --across: 2 } }
@media (max-width: 22rem) { .bench { --across: 1 } }
