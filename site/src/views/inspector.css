.details { display: grid; align-content: start; gap: 0.6rem; padding: 0.75rem 0.25rem; overflow-y: auto }
