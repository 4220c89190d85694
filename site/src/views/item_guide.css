dl { display: grid; gap: 0.4rem 1rem; font-size: 0.87rem }
dt, dd { margin: 0 }

@media (min-width: 800px) {
  dl { grid-template-columns: auto 1fr }
}
