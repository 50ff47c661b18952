li { flex-wrap: wrap; padding-block: 0.9rem }
li > div { flex: 1 1 12rem }
form { flex: 0 1 22.5rem }
select { width: 12rem }
.days { flex: none; width: 5.5rem; padding-inline-end: 0.6rem }
.days input { min-width: 0 }
.kind-tile {
  display: grid; flex: none; place-items: center; width: 2.5rem; height: 2.5rem;
  border-radius: var(--radius); background: var(--secondary);
}
.list .chosen { white-space: normal }
