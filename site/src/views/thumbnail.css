svg { display: block; width: 100%; height: auto; border-radius: 8px; background: var(--paper) }
