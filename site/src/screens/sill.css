.sill { display: grid; grid-template-columns: minmax(0, 1fr) 22.5rem; gap: 1.25rem }
.window-side { display: grid; align-content: start; gap: 0.75rem; min-width: 0 }
.advice { display: grid; align-items: center; min-height: 2.4rem; padding: 0.3rem 0.9rem; border-radius: var(--radius); background: light-dark(#efe9d0, #232b20); font-family: var(--font-heading); font-size: 1.05rem; line-height: 1.25 }
.scene { display: block; width: 100%; border-radius: 10px; box-shadow: 0 1px 2px #0002, 0 10px 24px -14px #0007; user-select: none }
.pot-cards { display: grid; grid-template-columns: repeat(4, minmax(0, 1fr)); gap: 0.6rem }
.paused :global(*) { animation-play-state: paused !important }

@media (max-width: 62rem) {
  .sill { grid-template-columns: minmax(0, 1fr); gap: 0.75rem }
}

@media (max-width: 40rem) {
  /* The advice changes at a tickle, and mustn't push the button out from under a finger. */
  .advice { min-height: 4.6rem }
  .pot-cards { gap: 0.25rem }
}
