.listing { display: flex; flex-direction: column; gap: 0.875rem; overflow-wrap: anywhere }
.listing p { margin-bottom: 0 }
.listing h3 { font-size: 1.25rem }
.door { align-self: start; font-size: 0.9rem; padding: 0.25rem 0.75rem; white-space: normal }

.line { display: grid; grid-template-columns: auto 1fr; gap: 0.625rem }
.line > :global(svg) { margin-top: 0.2rem; color: var(--muted-foreground) }

.confirmed { font-size: 0.8rem; color: var(--muted-foreground) }
.caution {
  display: flex;
  gap: 0.5rem;
  margin-top: 0.375rem;
  padding: 0.375rem 0.625rem;
  border-radius: 0.5rem;
  font-size: 0.875rem;
  color: var(--warning);
  background: var(--warning-soft);
}
.door.caution { margin-top: 0 }
.caution :global(svg) { flex: none; margin-top: 0.15rem }

.visitor-note {
  padding-top: 0.75rem;
  border-top: 1px solid var(--border);
  font-size: 0.9rem;
  white-space: pre-line;
}

.report { align-self: end; margin-block: auto -0.5rem; margin-inline-end: -0.5rem }
.report > :global(button) { color: var(--muted-foreground) }
