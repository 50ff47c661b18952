.pictures { min-width: 0 }
.pictures :global(.drop-zone) { display: grid; grid-template-columns: minmax(0, 1fr); gap: 0.5rem; width: 100% }
.picture { --picture-height: 4.5rem; display: grid; flex: 1; grid-template-columns: 4.5rem minmax(0, 1fr); align-items: center; gap: 0.75rem; min-width: 0; font-size: 0.8rem }
.picture .stack, .picture .row { --gap: 0.25rem }
.picture input { width: 100% }
.pending { grid-column: 1 / -1 }
