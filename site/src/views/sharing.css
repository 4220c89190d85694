.share { display: grid; gap: 0.5rem }

code {
  display: block;
  padding: 0.5rem 0.75rem;
  border-radius: 9px;
  font-size: 0.82rem;
  text-align: center;
  background: var(--muted);
  user-select: all;
}

.actions { display: flex; flex-wrap: wrap; align-items: center; gap: 0.4rem }
form { flex: 1 1 14rem; display: flex; flex-direction: row; align-items: center; gap: 0.4rem }
form button { align-self: center }
input { flex: 1; width: 0; min-height: 0; height: 2rem }
.refusal { flex-basis: 100%; margin: 0; font-size: 0.87rem }
