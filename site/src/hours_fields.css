fieldset { display: grid; gap: 0.5rem; container-type: inline-size }
fieldset > button { justify-self: start }

.opening { grid-template-columns: minmax(0, 4fr) minmax(0, 4fr) minmax(0, 5fr) minmax(0, 5fr) auto; align-items: start; container-type: normal }
.opening input, .opening select { width: 100%; min-width: 0 }
.opening > :global(.field-error) { grid-column: 1 / -1 }

@container (width < 38rem) {
  .opening { grid-template-columns: minmax(0, 1fr) minmax(0, 1fr) auto; padding-bottom: 0.75rem }
  .opening > div { grid-column: 1 / 3 }
  .opening > button { grid-area: 1 / 3 }
}
