.gallery { display: grid; grid-template-columns: minmax(0, 1fr); gap: 1rem }
figure { display: grid; align-content: start; gap: 0.4rem; margin: 0 }
figcaption { display: flex; align-items: start; justify-content: space-between; gap: 0.75rem; color: var(--muted-foreground); font-size: 0.9rem }
figcaption a { flex: none }

/* A picture that's still on its way has a place, so that nobody takes the post to be without it. */
.frame { display: grid; grid-template-columns: minmax(0, 1fr); place-items: center; min-height: 4rem; background: var(--secondary); text-decoration: none; cursor: zoom-in }
img { display: block; max-width: 100%; max-height: var(--picture-height, 75vh); border-radius: 0; object-fit: contain }
.frame:has(.missing) { padding: 0.5rem; color: var(--destructive); background: var(--destructive-soft); text-align: center }

.thumbnails { --picture-height: 7rem; grid-template-columns: repeat(auto-fill, minmax(7rem, 1fr)); gap: 0.5rem }
.thumbnails .frame { height: var(--picture-height) }
.thumbnails figcaption { font-size: 0.8rem }
