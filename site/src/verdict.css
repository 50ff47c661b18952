.verdict {
  display: grid; gap: 0.6rem; margin: 0; padding: 1.1rem 1.25rem 1.25rem; overflow-wrap: anywhere;
  border: 1px solid color-mix(in srgb, var(--phase) 25%, transparent);
  border-radius: calc(var(--radius) * 1.4); background: var(--phase-soft);
}
h2 { display: flex; align-items: center; gap: 0.5rem; margin: 0; color: var(--phase) }
p { margin: 0 }
blockquote {
  display: grid; gap: 0.2rem; margin: 0; padding: 0.7rem 0.9rem; color: inherit;
  border: 0; border-radius: var(--radius); background: var(--card);
}
blockquote small { color: var(--muted-foreground) }
.countdown { display: flex; align-items: center; gap: 0.75rem; color: var(--phase); font-weight: 600 }
progress { flex: 1; --primary: var(--warning-mark); --ring: var(--warning-mark); accent-color: var(--warning-mark) }
