.stage {
  flex: 1;
  display: flex;
  flex-direction: column;
  min-height: 26rem;
  border-radius: 16px;
  overflow: hidden;
  color: var(--paper-ink);
  background: radial-gradient(circle at 50% 38%, #fffaf0, var(--paper) 45%, #e2d5c4);
}

.scene { position: relative; flex: 1 }
.figure { position: absolute; inset: 0; width: 100%; height: 100% }
.shadow { fill: #2b233322 }

.turn { position: absolute; top: 48%; left: 0.75rem; border-radius: 50% }
.turn + .turn { left: auto; right: 0.75rem }

.facings { display: flex; justify-content: center; gap: 0.5rem; padding: 0 0.5rem 0.75rem }

.facings button {
  position: relative;
  display: block;
  width: 4.75rem;
  padding: 0 0.25rem 0.25rem;
  border: 2px solid transparent;
  border-radius: 12px;
  font-size: 0.8rem;
  text-align: center;
}

.facings button:hover { background: #ffffff66 }
.facings button[aria-pressed="true"] { border-color: var(--primary); background: #ffffffaa }
