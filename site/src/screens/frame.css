.cold-frame { display: grid; gap: 0.6rem; margin-top: 0.4rem; outline: none }
.condition { display: flex; justify-content: space-between; margin-bottom: 0.4rem; padding-top: 0.35rem; border-top: 1px solid var(--border); line-height: 1.25 }
.condition dt { font-size: 0.72rem; color: var(--muted-foreground) }
.condition dd { font-size: 0.88rem; font-weight: 600; font-variant-numeric: tabular-nums }
.condition .low { color: var(--cost) }
