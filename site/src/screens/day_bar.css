.day-bar { display: flex; flex-wrap: wrap; align-items: center; gap: 0.5rem }
.play { min-width: 11rem }
.timeline { flex: 1 1 9rem; display: grid; gap: 0.3rem; padding: 0 0.75rem }
.outlook { font-size: 0.85rem; line-height: 1; color: var(--muted-foreground); font-variant-numeric: tabular-nums }
.track { position: relative; height: 0.6rem; border-radius: 1rem; background: linear-gradient(90deg, #f7d9a8, #f3e3a0 50%, #dba08c) }
.wet { position: absolute; height: 100%; border-radius: 1rem; background: repeating-linear-gradient(110deg, #4d87b3 0 4px, #7fb0d4 4px 7px) }
.now { position: absolute; top: 50%; width: 1rem; height: 1rem; translate: -50% -50%; border-radius: 50%; background: #f5b32e; border: 2px solid var(--background); box-shadow: 0 0 0 1px #0003 }

@media (max-width: 40rem) {
  .timeline { order: 1; flex-basis: 100%; padding: 0 0.5rem }
  .day-bar { gap: 0.5rem 0 }
  .day-bar button { padding-inline: 0.5rem; font-size: 0.85rem }
  .play { flex: 1; min-width: 0; white-space: normal; line-height: 1.1 }
}
