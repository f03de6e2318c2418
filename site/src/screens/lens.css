.lens { display: grid; align-content: space-between; gap: 0.6rem; padding: 0.9rem 1rem 1rem; border-radius: 14px; background: #142a1f; color: #eef3e2; box-shadow: 0 10px 24px -14px #0009 }
header, footer { display: flex; align-items: center; justify-content: space-between; gap: 0.75rem }
h2 { min-width: 0; font-size: 1.3rem; line-height: 1.1 }
.nothing { padding: 6rem 1rem; text-align: center; color: #a9c2ae }

.leaves { display: flex; gap: 0.15rem }
.leaves button { display: grid; justify-items: center; gap: 0.15rem; padding: 0.25rem 0.5rem 0.45rem; border-radius: 8px; font-size: 0.78rem; color: #a9c2ae }
.leaves button[aria-pressed="true"] { background: #ffffff1f; color: #fff }
.pips { display: flex; gap: 3px }
.pips i { width: 7px; height: 7px; border-radius: 50%; background: #b5dc64 }
.pips .used { background: none; box-shadow: inset 0 0 0 1px #7c917f }

.close-up { display: block; width: 100%; max-height: 19rem; border-radius: 8px; background: radial-gradient(closest-side, #31573c, #142a1f); touch-action: manipulation; user-select: none }
.paused :global(*) { animation-play-state: paused !important }
.stalk { fill: #6fae45; stroke: #3f7030; stroke-width: 2.5 }
.hair-target { fill: transparent; cursor: pointer }
.hair-target:hover { fill: #ffffff30 }

.caption { display: grid; place-items: center; min-height: 2.7em; line-height: 1.3; text-align: center; font-family: var(--font-heading); font-size: 1.05rem; font-style: italic }
.reflexes { display: flex; justify-content: space-between; padding: 0 0.25rem }
dt { font-size: 0.78rem; color: #a9c2ae }
dd { font-weight: 600; font-variant-numeric: tabular-nums }
.tickle { flex: 1; min-height: 2.5rem; border: 0; background: #f4ee8c; color: #23300f; font-weight: 600; touch-action: manipulation }
.tickle:hover:enabled { background: #fffab0 }

/* On a tablet the lens is wide, so the trap goes beside its readings. */
@media (40rem < width <= 62rem) {
  .lens { grid-template-columns: 1fr 1fr; column-gap: 1.5rem }
  .close-up { grid-area: 1 / 1 / span 5; align-self: center }
}

@media (max-width: 40rem) {
  .close-up { max-height: 11.5rem }
}
