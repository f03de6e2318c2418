.undo, .floating { --undo-height: 2.75rem; --undo-inset: 1rem }

/* The button floats, to be in view wherever the move was made. Its box leaves room to scroll clear of it. */
.undo { height: 2.5rem }
.undo button { position: fixed; z-index: 1; inset: auto 0 var(--undo-inset); width: fit-content; min-height: var(--undo-height); margin-inline: auto; padding-inline: 1.25rem; background: var(--foreground); color: var(--background); font-weight: 600; box-shadow: 0 4px 16px #0006 }

/* A message that ran to a second line would reach the Tickle button. */
.floating { width: min(28rem, 100vw - 2rem) }

/* The toasts begin half a rem above the top of the button. */
.above-undo { --toasts-inset: auto 1rem calc(var(--undo-inset) + var(--undo-height) + 0.5rem) auto }
