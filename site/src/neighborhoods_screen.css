.count {
  display: inline-grid;
  place-items: center;
  width: 2.25rem;
  height: 1.875rem;
  border-radius: 0.5rem;
  color: var(--muted-foreground);
  background: var(--muted);
}
.one { font-weight: 650; color: var(--success); background: var(--success-soft) }
.several { font-weight: 650; color: var(--primary-foreground); background: var(--primary) }
