.composer { display: flex; flex-wrap: wrap; align-items: start; gap: 1.5rem 3rem }
.fields { flex: 3 1 26rem; min-width: 0 }
.outcome { --picture-height: 16rem; flex: 2 1 20rem; min-width: 0 }
textarea { min-height: 8rem }
.pair { display: grid; grid-template-columns: 1fr 1fr; align-items: start; gap: 1rem }
.kinds { display: grid; grid-template-columns: repeat(auto-fill, minmax(max(9.5rem, 30%), 1fr)); gap: 0.5rem; width: 100% }
.kinds label {
  position: relative; display: grid; gap: 0.1rem; padding: 0.6rem 0.75rem; cursor: pointer;
  border: 1px solid var(--border); border-radius: var(--radius);
}
.kinds input { position: absolute; inset: 0; width: 100%; height: 100%; margin: 0; opacity: 0; cursor: pointer }
.kinds label:has(:checked) { border-color: var(--ring); background: var(--primary-soft) }
.kinds label:has(:focus-visible) { outline: 2px solid var(--ring) }
.kinds span { display: flex; align-items: center; gap: 0.4rem; font-weight: 500 }
.kinds span, .kinds small { grid-column: 1 / -1 }
.kinds small { min-height: 1lh }
