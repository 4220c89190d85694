.wide-dialog { width: 68rem; max-width: calc(100vw - 1.5rem); --code-max-height: 58dvh }
.content { display: grid; grid-template-columns: minmax(0, 1fr); gap: 0.9rem }
.heading { display: flex; align-items: center; justify-content: space-between }
h2 { margin: 0; font-size: 1.4rem }
