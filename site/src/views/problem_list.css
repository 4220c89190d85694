.problems { flex: none; display: grid; gap: 0.5rem; margin-bottom: 0.5rem; outline: none }
p { margin: 0 }

.verdict { display: flex; align-items: center; gap: 0.5rem; padding-top: 0.4rem; font-weight: 600 }

.verdict.fits {
  padding: 0.6rem 0.75rem;
  border-radius: 10px;
  color: light-dark(#23633a, #9bdcae);
  background: #3da55e22;
}

.problem {
  --tone: #ff2bd6;
  display: grid;
  gap: 0.3rem;
  padding: 0.6rem 0.75rem;
  border: 1px solid var(--tone);
  border-radius: 10px;
  font-size: 0.87rem;
  background: color-mix(in srgb, var(--tone) 6%, transparent);
}

.problem.contradiction { --tone: #e5242e; border-style: dashed }

header, .line { display: flex; align-items: baseline; gap: 0.5rem }
h2, .line p { flex: 1 }
h2 { margin: 0; font: 600 0.9rem var(--font-sans) }
small { color: var(--muted-foreground) }
.link { font-size: inherit }

@media (min-width: 1100px) {
  .problems { max-height: 50%; overflow-y: auto }
}
