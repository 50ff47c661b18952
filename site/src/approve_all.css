/* Only the list scrolls, so the count and the buttons are always in view. */
.approve-all[open] { display: flex; flex-direction: column; gap: 0.75rem; width: 34rem; overflow-wrap: anywhere }
.approve-all > *, p { margin: 0 }
ul { min-height: 4rem; padding: 0; overflow-y: auto; border-block: 1px solid var(--border); list-style: none }
li { display: grid; grid-template-columns: minmax(0, 1fr); gap: 0.25rem; margin: 0; padding-block: 0.75rem }
li + li { border-top: 1px solid var(--border) }
footer { display: flex; flex-wrap: wrap; justify-content: end; gap: 0.5rem }
