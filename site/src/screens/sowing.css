.sowing { grid-column: -3 / -1; display: flex; flex-direction: column; gap: 0.5rem; padding: 0.9rem 1.1rem; border-radius: var(--radius); background: light-dark(#efe9d0, #232b20) }
.sowing h3 { font-size: 1.2rem }
.sowing-status { margin-top: auto; font-weight: 600 }
.sowing button:not(.primary) { background: var(--card) }

/* From here down, the bench has three cards across or fewer. */
@media (max-width: 50rem) { .sowing { grid-column: 1 / -1 } }
