@import "stet/look";

@palette { color: #3b9fc7; gray: cool }

:root {
  --background: light-dark(#fff, #0d1826);
  --popover: light-dark(#fff, #14233a);
  --card: light-dark(#fff, #14233a);
  --ladder: #ff8a3d;
  --font-heading: "Iowan Old Style", "Palatino Linotype", Palatino, Georgia, serif;
}

.score b { color: #9edcee; font: 700 2.6rem/1 var(--font-heading); }

/* The card that follows the pointer mustn't cover the next gap along. */
#gap-facts {
  padding: 0.25rem;
  border-radius: var(--radius);
  background: var(--popover);
  opacity: 0.94;
  pointer-events: none;
}

.toasts { --toasts-inset: auto auto 1rem 1rem; }
