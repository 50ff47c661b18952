.forecast { display: grid; gap: 0.3rem; padding: 0.8rem 1rem; border-radius: var(--radius); background: var(--phase-soft) }
