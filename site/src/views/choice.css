.options { display: grid; grid-auto-flow: column; grid-auto-columns: 1fr; gap: 0.3rem }

label {
  position: relative;
  display: flex;
  align-items: center;
  justify-content: center;
  min-width: 3.6rem;
  min-height: 2.75rem;
  padding: 0 0.6rem;
  border: 1px solid var(--rule);
  border-radius: var(--radius);
  font-size: 0.9rem;
  text-align: center;
  white-space: nowrap;
  transition: background 0.12s;
}

/* The real radio button covers its label, unseen, and so keeps its keys and its role. */
input { position: absolute; inset: 0; width: 100%; height: 100%; margin: 0; opacity: 0; cursor: pointer }

label:hover { border-color: var(--gold) }
label:has(:checked) { border-color: var(--gold); background: var(--gold); color: #2b1520 }
label:has(:focus-visible) { outline: 2px solid var(--ink); outline-offset: 2px }

@media (width < 40rem) {
  .options { flex-basis: 100% }
}

/* Forced colors would take the gold away, and leave the chosen answer unmarked. */
@media (forced-colors: active) {
  label:has(:checked) { forced-color-adjust: none; border-color: CanvasText; outline-color: CanvasText; background: CanvasText; color: Canvas }
}
