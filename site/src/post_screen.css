.post { display: flex; flex-wrap: wrap; align-items: start; gap: 1.5rem 3rem }
hgroup { display: flex; flex-wrap: wrap; align-items: center; gap: 0.4rem 1rem; width: 100% }
hgroup > * { margin: 0 }
hgroup p { display: flex; align-items: center; gap: 0.4rem; width: 100%; max-width: none }
hgroup .standing { flex-wrap: wrap; gap: 0.25rem 0.6rem; width: auto; color: var(--phase) }
.words { flex: 3 1 26rem; min-width: 0 }
.history { flex: 2 1 20rem; min-width: 0 }
form { gap: 0.5rem }
textarea { width: 100%; min-height: 3.5rem }
.post-sheet { width: min(36rem, 100vw); max-width: none }
.post-sheet h1 { padding-inline-end: 2.5rem; font-size: 1.6rem }
.close { position: absolute; top: 1rem; inset-inline-end: 1rem }
