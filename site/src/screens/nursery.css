.nursery, .tray { display: grid; gap: 0.6rem }
.tray { margin-top: 0.4rem; outline: none }
header { display: flex; flex-wrap: wrap; align-items: center; justify-content: space-between; gap: 0.25rem 1rem }
h2 { font-size: 1.3rem }
.season-picker { display: flex; align-items: center; gap: 0.6rem; color: var(--muted-foreground) }
.bench { display: grid; grid-template-columns: repeat(var(--across, 6), minmax(0, 1fr)); gap: 0.6rem }
.pick[aria-pressed="true"] { background: var(--primary); color: var(--primary-foreground) }

.sowing { grid-column: -3 / -1; display: flex; flex-direction: column; gap: 0.5rem; padding: 0.9rem 1.1rem; border-radius: var(--radius); background: light-dark(#efe9d0, #232b20) }
.sowing h3 { font-size: 1.2rem }
.sowing-status { margin-top: auto; font-weight: 600 }
.sowing button:not(.primary) { background: var(--card) }
.bare { padding: 3.5rem 1rem; border: 1px dashed var(--muted-foreground); border-radius: var(--radius); text-align: center; color: var(--muted-foreground) }

.pot-picker { width: min(36rem, 100vw - 1.5rem); max-width: none }
.choices { margin-top: 0.9rem; display: grid; grid-template-columns: repeat(auto-fit, minmax(7rem, 1fr)); gap: 0.5rem }
.choices button { display: grid; justify-items: center; align-content: start; gap: 0.3rem; padding: 0.6rem 0.3rem; border: 1px solid var(--border); border-radius: var(--radius); font-size: 0.85rem; text-align: center }
.choices button:hover { border-color: var(--primary-text) }
.choices button > :global(svg), .free { width: 5rem; height: 5rem }
.free { display: grid; place-items: center; border: 2px dashed var(--primary-text); border-radius: 50%; color: var(--primary-text) }

@media (max-width: 78rem) { .bench { --across: 4 } }
@media (max-width: 50rem) { .bench { --across: 3 } .sowing { grid-column: 1 / -1 } }
@media (max-width: 38rem) { .bench { --across: 2 } }
