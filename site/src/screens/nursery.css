.nursery, .tray, .cold-frame { display: grid; gap: 0.6rem }
.tray, .cold-frame { margin-top: 0.4rem; outline: none }
header { display: flex; flex-wrap: wrap; align-items: center; justify-content: space-between; gap: 0.25rem 1rem }
h2 { font-size: 1.3rem }
.season-picker { display: flex; align-items: center; gap: 0.6rem; color: var(--muted-foreground) }
.bench { display: grid; grid-template-columns: repeat(var(--across, 6), minmax(0, 1fr)); gap: 0.6rem }
.moves .pick { flex-basis: 100% }
.pick[aria-pressed="true"] { background: var(--primary); color: var(--primary-foreground) }

.sowing { grid-column: -3 / -1; display: flex; flex-direction: column; gap: 0.5rem; padding: 0.9rem 1.1rem; border-radius: var(--radius); background: light-dark(#efe9d0, #232b20) }
.sowing h3 { font-size: 1.2rem }
.sowing-status { margin-top: auto; font-weight: 600 }
.sowing button:not(.primary) { background: var(--card) }
.bare { padding: 3.5rem 1rem; border: 1px dashed var(--muted-foreground); border-radius: var(--radius); text-align: center; color: var(--muted-foreground) }

.moves { display: flex; flex-wrap: wrap; gap: 0.3rem }
.moves button { flex: 1 1 auto; padding-inline: 0.4rem }
.bench button { white-space: normal }
/* These can still be pressed, and then say why the move is refused. */
.refused { opacity: 0.5 }
.fate { display: grid; gap: 0.4rem; margin-top: 0.9rem; outline: none }
.fate h3 { font-size: 1.1rem }
.condition { display: flex; justify-content: space-between; margin-bottom: 0.4rem; padding-top: 0.35rem; border-top: 1px solid var(--border); line-height: 1.25 }
.condition dt { font-size: 0.72rem; color: var(--muted-foreground) }
.condition dd { font-size: 0.88rem; font-weight: 600; font-variant-numeric: tabular-nums }
.condition .low { color: var(--cost) }

/* With six across, the gaps keep each sleeper's card under its place in the frame. */
@media (max-width: 78rem) { .bench { --across: 4 } .gap { display: none } }
@media (max-width: 50rem) { .bench { --across: 3 } .sowing { grid-column: 1 / -1 } }
@media (max-width: 38rem) { .bench { --across: 2 } }
@media (max-width: 22rem) { .bench { --across: 1 } }
