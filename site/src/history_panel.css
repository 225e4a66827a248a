.history { display: grid; grid-template-columns: minmax(0, 1fr); gap: 0.75rem; overflow-wrap: anywhere }
.history h2, .history p { margin: 0 }
.history form { gap: 0.5rem }
.history form button { justify-self: start }

.history ol { max-height: 26rem; margin: 0; padding: 0; overflow-y: auto; list-style: none }
.history li { display: grid; margin: 0; padding-block: 0.5rem; border-top: 1px solid var(--border) }

del, ins { background: none }
del { color: var(--muted-foreground) }
ins { color: inherit; text-decoration: none }
.note { padding-inline-start: 0.625rem; border-inline-start: 2px solid var(--primary); white-space: pre-line }
