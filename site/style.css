@import "stet/look";

/* The build works out the page's colors from this one. */
@palette { color: #2f6b3c; gray: warm }

:root {
  --radius: 0.75rem;
  --font-heading: "Iowan Old Style", Charter, Georgia, "DejaVu Serif", serif;
}

.brand { font-family: var(--font-heading); font-size: 1.15rem; white-space: nowrap }
.account-link { margin-inline-start: auto; text-decoration: none }
main .alert { max-width: none }
.compact { max-width: 34rem }
.roomy { max-width: 46rem }

/* A coordinator's six links only fit across a tablet without their icons. */
@media (48rem <= width < 60rem) { .shell > header nav svg { display: none } }

.sign-in { width: 100%; max-width: 24rem; margin-inline: auto }
.signed-out { visibility: hidden }
.sign-in-again { width: 26rem; border: 0; background: none; box-shadow: none }
.sign-in-again[open] { display: grid; gap: 1rem }
.sign-in-again > .row { order: -1 }
.sign-in-again::backdrop { background: var(--background) }
