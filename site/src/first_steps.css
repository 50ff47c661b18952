.first-step { width: 100%; max-width: none; background: var(--primary-soft) }
