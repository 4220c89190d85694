.racks { display: grid; align-content: start; gap: 1rem; padding: 0.75rem 0.25rem; overflow-y: auto }
.rack { display: grid; gap: 0.5rem }
.heading { display: flex; align-items: center; justify-content: space-between; gap: 0.5rem }
.hint { margin: 0; font-size: 0.8rem }
.hint button { font-size: inherit }

.tiles { display: grid; grid-template-columns: repeat(auto-fill, minmax(3.9rem, 1fr)); gap: 0.25rem }

.tile {
  display: flex;
  flex-direction: column;
  justify-content: start;
  align-items: center;
  gap: 0.2rem;
  padding: 3px;
  border-radius: 11px;
  font-size: 0.7rem;
  line-height: 1.2;
  text-align: center;
  overflow-wrap: anywhere;
}

.tile:hover { background: var(--muted) }
.tile[aria-pressed="true"] { background: var(--primary); color: var(--primary-foreground) }

.swatches { display: flex; flex-wrap: wrap; gap: 0.25rem; padding-inline: 3px }
.swatch { width: 1.35rem; height: 1.35rem; min-height: 0; border: 1px solid #0003; border-radius: 50% }
.swatch[aria-pressed="true"] { box-shadow: 0 0 0 2px var(--background), 0 0 0 4px var(--primary) }

@media (pointer: coarse) {
  .swatch { width: 2rem; height: 2rem }
}
