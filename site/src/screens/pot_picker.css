h2 { font-size: 1.3rem }
.pot-picker { width: min(36rem, 100vw - 1.5rem); max-width: none }
.choices { margin-top: 0.9rem; display: grid; grid-template-columns: repeat(auto-fit, minmax(7rem, 1fr)); gap: 0.5rem }
.choices button { display: grid; justify-items: center; align-content: start; gap: 0.3rem; padding: 0.6rem 0.3rem; border: 1px solid var(--border); border-radius: var(--radius); font-size: 0.85rem; text-align: center }
.choices button:hover { border-color: var(--primary-text) }
.choices button > :global(svg), .free { width: 5rem; height: 5rem }
.free { display: grid; place-items: center; border: 2px dashed var(--primary-text); border-radius: 50%; color: var(--primary-text) }
