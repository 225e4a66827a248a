form { max-width: none; padding-top: 0.875rem; border-top: 1px solid var(--border) }
