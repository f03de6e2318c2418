.guide { display: grid; gap: 1.75rem; max-width: 72rem; margin: 1.25rem auto 0 }
h2 { margin-bottom: 0.3rem; font-size: 1.3rem }
.basics { display: grid; grid-template-columns: repeat(auto-fit, minmax(16rem, 1fr)); gap: 1rem 2rem }
.basics p { font-size: 0.95rem; line-height: 1.55 }

.visitors { display: grid; grid-template-columns: repeat(auto-fit, minmax(13rem, 1fr)); gap: 0.6rem; margin-top: 0.75rem }
.profile { display: flex; flex-direction: column; gap: 0.3rem; padding: 0.75rem 0.9rem; border: 1px solid var(--border); border-radius: var(--radius); background: var(--card); font-size: 0.85rem }
.haunt { width: 10rem; margin: 0 auto }
h3 { font-size: 1.2rem; text-transform: capitalize }
.profile dl { display: grid; gap: 0.1rem; margin-top: auto; padding-top: 0.4rem }
.profile dl div { display: flex; justify-content: space-between }
.profile dt { color: var(--muted-foreground); font-size: inherit }
.profile dd { font-weight: 600 }

.keys { display: grid; grid-template-columns: repeat(auto-fit, minmax(min(20rem, 100%), 1fr)); gap: 0 2rem }
footer { display: flex; flex-wrap: wrap; align-items: center; justify-content: space-between; gap: 0.75rem; padding-top: 1rem; border-top: 1px solid var(--border) }
