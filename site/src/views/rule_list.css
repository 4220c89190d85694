form { display: grid; gap: 0.6rem; padding: 0.75rem; border-radius: 10px; background: var(--muted) }
.terms { display: grid; grid-template-columns: 4fr 3fr 4fr; gap: 0.3rem }
select { min-width: 0; width: 100%; padding-left: 0.5rem; font-size: 0.87rem }

.rules { display: grid; gap: 0.6rem; margin: 0; padding: 0; list-style: none; outline: none }
.rules li { display: flex; align-items: start; gap: 0.5rem; margin: 0 }
.rules label { flex: 1; font-size: 0.87rem }
.off { color: var(--muted-foreground); text-decoration: line-through }
