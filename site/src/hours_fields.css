fieldset { display: grid; gap: 0.5rem; container-type: inline-size }
fieldset > button { justify-self: start }

.opening { grid-template-columns: 1fr 1fr 1fr 1fr auto; align-items: start; container-type: normal }
.opening input, .opening select { width: 100%; min-width: 0 }
.opening > :global(.field-error) { grid-column: 1 / -1 }

@container (width < 34rem) {
  .opening { grid-template-columns: 1fr 1fr auto; padding-bottom: 0.5rem }
  .opening > button { grid-area: 1 / 3 / 3 }
}
