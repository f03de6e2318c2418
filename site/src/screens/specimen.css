.specimen { display: flex; flex-direction: column; gap: 0.4rem; padding: 0.5rem 0.65rem 0.65rem; border: 1px solid var(--border); border-radius: var(--radius); background: var(--card) }
.picked { border-color: var(--primary-text); box-shadow: 0 0 0 2px var(--primary-text) }
header { display: grid; grid-template-columns: 4.6rem minmax(0, 1fr); align-items: center; gap: 0.4rem }
hgroup { overflow-wrap: anywhere }
h3 { font-size: 1.15rem; line-height: 1.15 }
hgroup p { margin: 0; font-size: 0.75rem; line-height: 1.25; color: var(--muted-foreground) }

.traits { display: flex; align-items: end; justify-content: space-between; gap: 0.25rem; line-height: 1.25 }
dt { font-size: 0.72rem; color: var(--muted-foreground) }
dd { font-size: 0.88rem; font-weight: 600; white-space: nowrap }

.prospects { display: grid; gap: 2px; margin: 0; padding: 0; list-style: none; font-size: 0.76rem; color: var(--muted-foreground) }
.prospects li { display: grid; grid-template-columns: 1.25rem minmax(0, 1fr); align-items: center; gap: 0.25rem; margin: 0; --bar: #79b54438 }
.prospects li > :global(svg) { width: 1.25rem; height: 1.25rem; border-radius: 4px; background: light-dark(transparent, #d9dcc8) }
.prospects .counts { color: var(--foreground); --bar: #79b54490 }
.prospects .rain { --bar: #5aa5dc80 }
.prospects .rain > :global(svg) { padding: 2px; color: #2b6d9e }
.rate { display: flex; align-items: center; justify-content: space-between; gap: 0.2rem; padding: 0.125rem 0.3rem; border-radius: 4px; line-height: 1rem; background: linear-gradient(90deg, var(--bar) var(--rate), var(--muted) 0) }
.rate b { font-weight: 600; font-variant-numeric: tabular-nums }

.score { display: flex; align-items: center; gap: 0.3rem; font-size: 0.85rem }
.score strong { margin-inline-start: auto; font-family: var(--font-heading); font-size: 1.4rem; line-height: 1 }
.drowsy { font-size: 0.76rem; line-height: 1.25; font-weight: 600; color: var(--rain) }
footer { display: grid; margin-top: auto }
.medal { padding: 0 0.4rem; border-radius: 1rem; font-size: 0.72rem; font-weight: 600; color: #33240a }
.gold { background: #f5cf55 }
.silver { background: #d3dae0 }
.bronze { background: #e8b98b }

@media (max-width: 30rem) {
  header { grid-template-columns: minmax(0, 3.9rem) minmax(5rem, 1fr) }
  .prospects li { grid-template-columns: minmax(0, 1fr) }
  .prospects li > :global(svg) { display: none }
  .score { font-size: 0.76rem }
}

@media (22rem < width <= 24rem) { dt { font-size: 0.65rem } }
