.hours { display: grid; gap: 0.125rem; margin: 0; padding: 0; list-style: none }
.hours li { display: flex; flex-wrap: wrap; justify-content: space-between; column-gap: 1rem }
.hours span:last-child { font-variant-numeric: tabular-nums; white-space: nowrap }
.chosen { font-weight: 650; color: var(--primary-text) }
