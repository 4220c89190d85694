p { margin: 0; font-size: 0.8rem }
ol, ul { margin: 0; padding: 0; list-style: none }

li { display: flex; align-items: center; gap: 0.5rem; margin: 0; padding: 2px 0.4rem; border-radius: 7px; font-size: 0.87rem }
.layers li:hover { background: var(--muted) }
.put-away { padding: 0.3rem; border: 1px dashed var(--input); border-radius: 10px; color: var(--muted-foreground) }

.place { width: 1.2rem; text-align: right; font-variant-numeric: tabular-nums; color: var(--muted-foreground) }
.name { flex: 1 }
svg { flex: none; width: 1.9rem; height: 1.9rem; border-radius: 5px; background: var(--paper) }
