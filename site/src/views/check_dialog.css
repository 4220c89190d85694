p { margin: 0; overflow-wrap: anywhere }
.summary { font-weight: 600 }
.working { display: flex; align-items: center; gap: 0.5rem }
.scope { display: flex; flex-wrap: wrap; align-items: center; gap: 0.5rem 1rem }
.left-out { flex: 1 1 20rem; display: grid; gap: 0.25rem; font-size: 0.87rem }

/* A wardrobe can have hundreds of pairs, which would push the list out of sight. */
.left-out p { max-height: 7.5rem; overflow-y: auto }

.actions { display: flex; justify-content: end; gap: 0.4rem }
.rows { outline: none }

/* On a phone a row is a card, where its words get the whole width. */
.rows :global(.words) { flex-basis: 100%; overflow-wrap: anywhere }

/* The dialog grows downward when the list comes, so that Close stays where it was. */
:global(dialog):has(.rows) { margin-top: 1.2rem }
