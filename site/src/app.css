.page { display: flex; flex-direction: column; gap: 0.75rem; max-width: 110rem; margin: auto; padding: 0.75rem 1rem 1rem }

header { display: flex; flex-wrap: wrap; align-items: center; gap: 0.5rem 1rem }
header p { margin: 0 }
h1 { display: flex; align-items: center; gap: 0.5rem; margin: 0; font-size: 1.5rem; color: var(--primary-text) }

main { display: grid; grid-template-columns: minmax(0, 1fr); gap: 1rem }
main > * { display: flex; flex-direction: column; min-height: 0; min-width: 0 }

/* In a single column, the figure stays in sight while the racks scroll under it. */
@media (width < 1100px) and (height >= 600px) {
  .mirror { position: sticky; top: 0; z-index: 1; padding-block: 0.25rem; background: var(--background) }
  main :global(:is(button, input, select, li)) { scroll-margin-top: 42dvh }
}

@media (width >= 1100px) {
  .page { height: 100dvh; min-height: 38rem }

  main {
    flex: 1;
    min-height: 0;
    grid-template:
      "wardrobe mirror inspector" minmax(0, 1fr)
      "wardrobe sharing inspector" auto / 23.5rem minmax(0, 1fr) 23rem;
  }

  .wardrobe { grid-area: wardrobe }
  .mirror { grid-area: mirror }
  .sharing { grid-area: sharing }
  .inspector { grid-area: inspector }
}
