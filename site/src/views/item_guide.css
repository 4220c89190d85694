dl { display: grid; gap: 0.4rem 1rem; font-size: 0.87rem }
dt, dd { margin: 0 }

@media (min-width: 800px) {
  dl { grid-template-columns: 17.5rem 1fr }
}
