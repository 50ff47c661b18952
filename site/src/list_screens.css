.roomy { max-width: 88rem; padding-inline: clamp(1rem, 2vw, 1.5rem) }
dt { display: flex; align-items: center; gap: 0.35rem; color: var(--phase) }
