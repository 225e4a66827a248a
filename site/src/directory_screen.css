.hero {
  display: grid;
  gap: 1.5rem;
  padding: clamp(1.25rem, 4vw, 2.5rem);
  border-radius: 1.25rem;
  background: linear-gradient(120deg, var(--selected), var(--warning-soft));
}
.hero h1 { font-size: clamp(1.75rem, 4vw, 2.5rem) }
.hero hgroup p { max-width: 36rem; margin-top: 0.375rem; font-size: 1.05rem; color: inherit }

.filters { display: flex; flex-wrap: wrap; align-items: end; gap: 1rem }
.filters label { flex: 1 1 14rem }
.filters .date { flex-basis: 10rem }
.filters select, .filters input, .days button { min-height: 2.75rem; background-color: var(--card) }

.days { flex: 3 1 36rem; display: grid; grid-template-columns: repeat(8, 1fr); gap: 0.375rem }
.days button { padding-inline: 0.5rem; white-space: nowrap }
.days button[aria-pressed=true] { color: var(--primary-foreground); background: var(--primary) }
@media (width < 40rem) { .days { grid-template-columns: repeat(4, 1fr) } }

.listings {
  display: grid;
  grid-template-columns: repeat(auto-fill, minmax(min(21rem, 100%), 1fr));
  gap: 1rem;
  padding: 0;
  list-style: none;
}

.hidden-count { display: flex; align-items: center; gap: 0.5rem }
