.special-dates { margin-top: 0.5rem; font-size: 0.9rem }
ul { display: grid; gap: 0.25rem; margin: 0; padding: 0; list-style: none }
li { margin: 0; padding: 0.25rem 0.625rem; border-radius: 0.5rem; background: var(--muted) }
.closed-today { font-weight: 650; color: var(--destructive); background: var(--destructive-soft) }
button { min-height: 2.25rem }
