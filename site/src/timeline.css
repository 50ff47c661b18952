ol { margin: 0; padding: 0; list-style: none }
li { position: relative; margin: 0; margin-inline-start: 4px; padding: 0 1.25rem 1.1rem; padding-inline-end: 0; border-inline-start: 1px solid var(--border) }
li:last-child { border-color: transparent }
li::before {
  content: ""; position: absolute; inset-inline-start: -5px; top: 0.4rem; width: 9px; height: 9px;
  border-radius: 50%; background: var(--input); box-shadow: 0 -4px 0 3px var(--background);
}
.detail { margin-top: 0.4rem; padding: 0.6rem 0.8rem; border-radius: var(--radius); background: var(--muted) }
.what { margin: 0; overflow-wrap: anywhere }
.picture-set { display: grid; gap: 0.3rem; margin: 0.6rem 0 0; font-size: 0.85rem }
