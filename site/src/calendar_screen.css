.calendar {
  display: grid; grid-template-columns: 17rem minmax(0, 1fr); grid-template-rows: auto 1fr; align-items: start; gap: 1.25rem 1.75rem;
  width: 100%; max-width: 110rem; margin-inline: auto; padding: 1.5rem;
}
header { display: flex; flex-wrap: wrap; grid-column: -2; align-items: center; justify-content: space-between; gap: 0.75rem }
.calendar :global(.inbox) { grid-area: 1 / 1 / span 2; padding-top: 0.4rem }
h1 { min-width: 14.5rem }
nav { display: flex }
select { width: auto; max-width: 13rem }

@media (max-width: 62rem) {
  .calendar { grid-template-columns: minmax(0, 1fr); padding: 1rem }
  .calendar :global(.inbox) { grid-area: 1 / 1 }
  h1 { min-width: 0; font-size: 1.6rem }
}
