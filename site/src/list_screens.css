.roomy { max-width: 88rem; padding-inline: clamp(1rem, 2vw, 1.5rem) }
dt { display: flex; align-items: center; gap: 0.35rem; color: var(--phase) }
.stats { display: flex; flex-wrap: wrap; gap: 0.6rem; margin-bottom: 1.5rem }
.stats > div { flex: 1 1 6rem; padding: 0.8rem 1rem; border: 0; border-radius: var(--radius); background: var(--phase-soft); white-space: nowrap; min-width: fit-content }
