.sill { display: grid; grid-template-columns: minmax(0, 1fr) 22.5rem; gap: 1.25rem; align-items: start }
.window-side { display: grid; gap: 0.75rem; min-width: 0 }
.scene { display: block; width: 100%; border-radius: 10px; box-shadow: 0 1px 2px #0002, 0 10px 24px -14px #0007; user-select: none }
.pot-cards { display: grid; grid-template-columns: repeat(4, minmax(0, 1fr)); gap: 0.6rem }
.paused :global(*) { animation-play-state: paused !important }

@media (max-width: 62rem) {
  .sill { grid-template-columns: minmax(0, 1fr) }
}

@media (max-width: 40rem) {
  .pot-cards { grid-template-columns: repeat(2, minmax(0, 1fr)) }
}
