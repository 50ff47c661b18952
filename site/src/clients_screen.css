.clients { display: grid; grid-template-columns: repeat(auto-fill, minmax(18rem, 1fr)); gap: 1rem }
.client-card { display: grid; align-content: start; gap: 0.45rem; color: inherit; text-decoration: none }
.client-card:hover { border-color: var(--ring) }
.name { display: flex; align-items: center; gap: 0.7rem; margin-bottom: 0.5rem }
h2 { margin: 0; font-size: 1.1rem }
p { margin: 0 }
.tally { display: flex; align-items: center; gap: 0.5rem; color: var(--phase) }
.tally strong { margin-inline-start: auto; font-variant-numeric: tabular-nums }
