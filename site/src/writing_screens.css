.alert { max-width: none; margin-bottom: 1.25rem }
select { width: auto; max-width: 100% }
.choices { display: grid; grid-template-columns: repeat(auto-fill, minmax(16rem, 1fr)); gap: 0.75rem; margin-top: 1.5rem }
.choices button {
  justify-content: start; gap: 0.7rem; height: auto; padding: 1rem; border: 1px solid var(--border);
  background: var(--card); font-size: 1rem; text-align: start; white-space: normal;
}
.choices button:hover { border-color: var(--ring) }
