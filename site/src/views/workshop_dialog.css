.bench { display: grid; grid-template-columns: minmax(0, 1fr); gap: 1rem }
.editor, .preview { display: grid; grid-template-columns: minmax(0, 1fr); align-content: start; gap: 0.6rem }
.sides { display: grid; grid-template-columns: repeat(4, 1fr); border-radius: 12px; background: var(--paper) }
p { margin: 0; font-size: 0.87rem }

@media (min-width: 800px) {
  .bench { grid-template-columns: minmax(0, 1fr) 20rem }
  .sides { grid-template-columns: 1fr 1fr }
  .preview { position: sticky; top: 0; align-self: start }
}
