.stage {
  flex: 1;
  display: flex;
  flex-direction: column;
  border-radius: 16px;
  overflow: hidden;
  color: var(--paper-ink);
  background: radial-gradient(circle at 50% 38%, #fffaf0, var(--paper) 45%, #e2d5c4);
}

.scene { position: relative; flex: 1 }
.figure { position: absolute; inset: 2.4rem 0 0; width: 100%; height: calc(100% - 2.7rem) }
.shadow { fill: #2b233322 }

.cel, .shadow, .card-face { transition: transform 0.6s cubic-bezier(0.3, 0, 0.2, 1), opacity 0.25s }
.faded { opacity: 0.13 }
.card-face, .spread .shadow { opacity: 0 }
.spread .card-face { opacity: 1; transition-delay: 0.35s }
.card-face rect { fill: #ffffffb0; stroke: #2b233326; stroke-width: 2 }
.card-face text { font-size: 28px; fill: #6b6072 }
.spread-switch { position: absolute; top: 0.7rem; left: 0.9rem; font-size: 0.85rem }

@media (prefers-reduced-motion: reduce) {
  .cel { transition: none }
}

.turn { position: absolute; top: 48%; left: 0.75rem; border-radius: 50% }
.turn + .turn { left: auto; right: 0.75rem }

.facings { display: flex; justify-content: center; gap: 0.5rem; padding: 0 0.5rem 0.75rem }

.facings button {
  position: relative;
  display: block;
  width: 4.75rem;
  padding: 0 0.25rem 0.25rem;
  border: 2px solid transparent;
  border-radius: 12px;
  font-size: 0.8rem;
  text-align: center;
}

.facings button:hover { background: #ffffff66 }
.facings button[aria-pressed="true"] { border-color: var(--primary); background: #ffffffaa }

.count {
  position: absolute;
  top: 0.2rem;
  right: 0.2rem;
  min-width: 1.2rem;
  border-radius: 1rem;
  font-weight: 700;
  line-height: 1.2rem;
  color: white;
  background: #c81e28;
}

@media (width < 1100px) {
  .stage { flex-direction: row; min-height: max(38dvh, 16rem) }
  .facings { display: grid; grid-template-columns: 1fr 1fr; align-content: center; gap: 0.15rem; padding: 0.4rem }
  .facings button { width: clamp(3.4rem, 11vw, 5.5rem) }
  .turn { top: auto; bottom: 0.5rem; left: 0.5rem }
  .turn + .turn { right: 0 }
}
