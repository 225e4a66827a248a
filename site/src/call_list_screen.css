.group { --tone: var(--muted-foreground); --tone-soft: var(--secondary); display: grid; gap: 0.625rem }
.group + .group { margin-top: 1rem }
.group-last_trustworthy { --tone: var(--destructive); --tone-soft: var(--destructive-soft) }
.group-neighborhood_has_none, .group-reported, .group-neighborhood_at_risk { --tone: var(--warning); --tone-soft: var(--warning-soft) }
.group-up_to_date { --tone: var(--success); --tone-soft: var(--success-soft) }

.group ol {
  margin: 0;
  padding: 0;
  overflow: hidden;
  border: 1px solid var(--border);
  border-radius: var(--radius);
  background: var(--card);
  list-style: none;
}
.group-last_trustworthy ol { border-color: var(--tone) }

.call {
  position: relative;
  display: grid;
  grid-template-columns: auto minmax(0, 4fr) minmax(0, 4fr) minmax(0, 4fr) auto;
  align-items: center;
  gap: 0.375rem 1rem;
  margin: 0;
  padding: 0.875rem 1rem;
  overflow-wrap: anywhere;
}
.call + .call { border-top: 1px solid var(--border) }
.call:hover { background: var(--muted) }

.place {
  display: grid;
  place-items: center;
  width: 2rem;
  height: 2rem;
  border-radius: 50%;
  font-weight: 650;
  color: var(--tone);
  background: var(--tone-soft);
}

.who, .progress { display: grid; justify-items: start }
.who a { font-size: 1.05rem; font-weight: 650; color: inherit; text-decoration: none }
.call small, .go { color: var(--muted-foreground) }
.questions { display: flex; flex-wrap: wrap; gap: 0.375rem }
.on-the-line { color: var(--primary-text) }

/* The whole row is the link. */
.who a::after { content: ""; position: absolute; inset: 0 }

@media (width < 48rem) {
  .call { grid-template-columns: auto minmax(0, 1fr) auto }
  .questions, .progress { grid-column: 2 }
  .go { grid-area: 1 / 3 }
}
