h1 { overflow-wrap: anywhere }

.sheet { display: grid; grid-template-columns: minmax(0, 1fr); align-items: start; gap: 1rem }
.details { display: grid; gap: 1rem; margin: 0; padding: 0; list-style: none }

@media (width >= 60rem) {
  .sheet { grid-template: auto 1fr / minmax(0, 1fr) 23rem }
  .details { grid-area: 1 / 1 / 3 }
}
