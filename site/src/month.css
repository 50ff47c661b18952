.month { display: grid; gap: 0.6rem }
ol, ul, li { margin: 0; padding: 0; list-style: none }
.weekdays, .days { display: grid; grid-template-columns: repeat(7, minmax(0, 1fr)) }
.weekdays span { padding: 0.35rem 0.6rem 0; color: var(--muted-foreground); font-size: 0.72rem; letter-spacing: 0.06em; text-transform: uppercase }
.days { gap: 1px; overflow: hidden; border: 1px solid var(--border); border-radius: var(--radius); background: var(--border) }
.days > li { display: flex; flex-direction: column; gap: 0.25rem; min-height: 6.75rem; padding: 0.3rem; background: var(--card) }
.days > .outside { color: var(--muted-foreground); background: var(--muted) }

.date { display: flex; align-items: center; justify-content: space-between; font-size: 0.8rem }
.short { display: grid; place-items: center; width: 1.5rem; height: 1.5rem; border-radius: 50% }
.long { display: none }
[aria-current] .short { color: var(--background); background: var(--foreground); font-weight: 600 }
.corner :global(a) { display: grid; place-items: center; width: 1.5rem; height: 1.5rem; color: var(--muted-foreground) }
@media (hover: hover) {
  li:not(:hover) .corner:not(:focus-within) { opacity: 0 }
}

.entry {
  display: grid; grid-template-columns: minmax(0, 1fr); gap: 0.15rem; width: 100%; padding: 0.3rem 0.45rem;
  border: 1px solid transparent; border-radius: 0.4rem; background: var(--phase-soft);
  font-size: 0.78rem; line-height: 1.25; text-align: start; white-space: normal;
}
.entry:hover { border-color: var(--phase) }
.title { display: -webkit-box; overflow: hidden; overflow-wrap: anywhere; font-weight: 500; -webkit-box-orient: vertical; -webkit-line-clamp: 2 }
.entry small { display: flex; align-items: center; gap: 0.25rem; color: var(--phase); font-size: 0.7rem }
.entry small span { overflow: hidden; text-overflow: ellipsis; white-space: nowrap }
.entry :global(svg) { flex: none; width: 0.8rem; height: 0.8rem }
.entry.draft { border: 1px dashed var(--input); background: none }
.entry.published, .entry.withdrawn { color: var(--muted-foreground) }
.entry.withdrawn .title { text-decoration: line-through }

.legend { display: flex; flex-wrap: wrap; gap: 0.4rem 1.1rem; font-size: 0.8rem }
.legend li { display: flex; align-items: center; gap: 0.3rem; color: var(--phase) }

@media (max-width: 44rem) {
  .weekdays, .short, .days > li:not(:has(.entry)) { display: none }
  .days { grid-template-columns: minmax(0, 1fr); gap: 0.9rem; border: 0; border-radius: 0; background: none }
  .days > li, .days > .outside { min-height: 0; padding: 0; background: none }
  .long { display: inline; font-weight: 600 }
  .entry { padding: 0.6rem 0.75rem; font-size: 0.95rem }
  .entry small { font-size: 0.8rem }
}
