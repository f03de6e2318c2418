.nursery { display: grid; gap: 0.6rem }
.season-picker { display: flex; align-items: center; gap: 0.6rem; color: var(--muted-foreground) }
.nursery .pick { flex-basis: 100% }
.pick[aria-pressed="true"] { background: var(--primary); color: var(--primary-foreground) }
