.page { display: flex; flex-direction: column; gap: 0.75rem; max-width: 110rem; margin: auto; padding: 0.75rem 1rem 1rem }

header { display: flex; flex-wrap: wrap; align-items: center; gap: 0.5rem 1rem }
header p { margin: 0 }
h1 { display: flex; align-items: center; gap: 0.5rem; margin: 0; font-size: 1.5rem; color: var(--primary-text) }

main { display: grid; grid-template-columns: minmax(0, 1fr); gap: 1rem }
main > * { display: flex; flex-direction: column; min-height: 0; min-width: 0 }
.center { gap: 0.75rem }

@media (min-width: 1100px) {
  .page { height: 100dvh; min-height: 40rem }
  main { flex: 1; min-height: 0; grid-template: minmax(0, 1fr) / 22.5rem minmax(0, 1fr) 23rem }
  .wardrobe { order: -1 }
}
