.shows { display: grid; gap: 1.25rem; max-width: 66rem; margin: 1.5rem auto 0; text-align: center }
h2 { font-size: 1.7rem }
.classes { display: grid; grid-template-columns: repeat(auto-fit, minmax(15rem, 1fr)); gap: 1rem }
.show { display: grid; gap: 0.5rem; align-content: start; padding: 1.25rem; border: 1px solid var(--border); border-radius: 14px; background: linear-gradient(var(--tint), transparent 11rem) var(--card) }
[data-season="spring"] { --tint: #f0a3bd55 }
[data-season="summer"] { --tint: #8fcf6a55 }
[data-season="autumn"] { --tint: #ea974655 }
.prize { width: 7.5rem; margin: 0 auto }
h3 { font-size: 1.35rem }
.when, dt, small { color: var(--muted-foreground) }
.when { margin-top: -0.4rem }

.marks { display: grid; grid-template-columns: repeat(3, 1fr); margin: 0.25rem 0; padding: 0.6rem 0; border-block: 1px solid var(--border) }
dt { font-size: 0.8rem }
dd { font-family: var(--font-heading); font-size: 1.4rem; font-weight: 700 }
.entrant { display: grid; grid-template-columns: 3.75rem 1fr; align-items: center; gap: 0.75rem; min-height: 3.5rem; text-align: start }
.entrant p { display: grid }
.who { font-weight: 600 }

.result { display: grid; grid-template-columns: 4.5rem 1fr; align-items: center; gap: 1.1rem; margin: 0.75rem 0; padding: 0.8rem 1.1rem; border-radius: var(--radius); background: light-dark(#faf3d8, #2b2c1e) }
