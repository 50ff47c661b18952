.inbox { display: grid; grid-template-columns: repeat(auto-fill, minmax(15rem, 1fr)); gap: 0.5rem }
h2, header, p { grid-column: 1 / -1 }
header { display: flex; flex-wrap: wrap; align-items: center; gap: 0.35rem 0.75rem; margin-top: 0.6rem }
h3 { margin: 0; color: var(--muted-foreground); font: 600 0.8rem var(--font-sans) }
h2 + header { margin-top: 0 }
.plain {
  display: grid; grid-template-columns: minmax(0, 1fr); gap: 0.15rem; padding: 0.65rem 0.8rem;
  border: 1px solid var(--border); border-radius: var(--radius); background: var(--card);
  line-height: 1.35; text-align: start; white-space: normal; overflow-wrap: anywhere;
}
.plain:hover { border-color: var(--phase) }
.reason { display: flex; align-items: center; gap: 0.35rem; margin-top: 0.2rem; color: var(--phase) }
.reason span { flex: 1; overflow: hidden; text-overflow: ellipsis; white-space: nowrap }
