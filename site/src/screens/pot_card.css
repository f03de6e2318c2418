.pot-card { display: flex; flex-direction: column; gap: 0.3rem; padding: 0.55rem 0.7rem 0.7rem; border: 1px solid var(--border); border-radius: var(--radius); background: var(--card) }
.watched { border-color: var(--primary-text); box-shadow: 0 0 0 1px var(--primary-text) }
header { display: flex; flex-wrap: wrap; align-items: baseline; justify-content: space-between; column-gap: 0.5rem }
.name { font-family: var(--font-heading); font-size: 1.15rem; font-weight: 700 }
.energy { font-size: 0.85rem; font-weight: 600; font-variant-numeric: tabular-nums }
.reserve { height: 0.4rem; border-radius: 1rem; background: var(--muted); overflow: hidden }
.reserve div { height: 100%; border-radius: 1rem; background: #79b544; transition: width 0.4s }
.today, .luring { font-size: 0.8rem; color: var(--muted-foreground) }
.drowsy { font-size: 0.8rem; color: var(--rain) }
.starving { color: var(--cost); font-weight: 600 }

.lures { display: grid; grid-template-columns: repeat(4, minmax(0, 1fr)); gap: 0.25rem; margin-top: auto }
.lures button { display: grid; place-items: center; height: 2.4rem; padding: 0; border-radius: 8px; background: var(--muted) }
.lures button :global(svg) { width: min(1.8rem, 100%); height: 1.8rem }
.lures button:hover { box-shadow: inset 0 0 0 1px var(--primary-text) }
.lures button[aria-pressed="true"] { background: light-dark(#fdf0b8, #57502a); box-shadow: inset 0 0 0 2px #c9961a }
.umbrella[aria-pressed="true"] { background: #2f7792; border-color: #2f7792; color: #fff }
.vacant { margin: auto; text-align: center; color: var(--muted-foreground) }
.pot-card:has(.vacant) { border-style: dashed; background: none }

/* On a phone each card still stands under its own pot, and is short so that the lens isn't far. */
@media (max-width: 40rem) {
  .pot-card { gap: 0.25rem; padding: 0.3rem 0.2rem 0.25rem; text-align: center }
  header { display: grid; justify-content: stretch; justify-items: center }
  .name { font-size: 0.9rem; overflow-wrap: anywhere; text-align: center }
  .energy, .vacant { font-size: 0.75rem }
  .today, .luring, .drowsy { min-height: 2.4em; font-size: 0.7rem; line-height: 1.2 }
  .lures { grid-template-columns: repeat(2, minmax(0, 1fr)); gap: 0.15rem }
  .umbrella { min-height: 2.4rem; padding-inline: 0; font-size: 0.75rem }
  .umbrella :global(svg) { display: none }
}
