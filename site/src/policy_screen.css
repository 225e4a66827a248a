form h2 { margin: 0 }
form h2 ~ h2 { margin-top: 1rem }

.period { display: flex; flex-wrap: wrap; align-items: end; gap: 0.5rem 1rem }
.period > div { flex: 0 0 9rem }

.timeline {
  flex: 1 1 20rem;
  display: grid;
  grid-template-columns: 3fr 4fr 3fr;
  gap: 2px;
  margin: 0;
  padding: 0;
  overflow: hidden;
  border-radius: 0.5rem;
  font-size: 0.85rem;
  list-style: none;
}
.timeline li { align-content: center; margin: 0; padding: 0.4rem 0.625rem }
.timeline li:nth-child(1) { color: var(--success); background: var(--success-soft) }
.timeline li:nth-child(2) { color: var(--warning); background: var(--warning-soft) }
.timeline li:nth-child(3) { color: var(--destructive); background: var(--destructive-soft) }
