.special-dates { display: grid; gap: 0.5rem; padding-top: 0.75rem; border-top: 1px solid var(--border) }
.special-dates h3, .special-dates p { margin: 0 }
.special-dates h3 { font-size: 1rem }

ul { display: grid; gap: 0.5rem; margin: 0; padding: 0; list-style: none }
li { display: flex; align-items: center; justify-content: space-between; gap: 0.5rem; margin: 0 }
li button { flex: none }

form { max-width: none }
.fields { display: grid; grid-template-columns: repeat(auto-fit, minmax(min(10rem, 100%), 1fr)); align-items: start; gap: 0.75rem }
