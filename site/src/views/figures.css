.screen { gap: 1.25rem }
form { display: grid; grid-template-columns: minmax(0, 1fr); gap: 1.25rem; max-width: none }
.input { width: 8rem }
.kitty { display: flex; gap: 0.5rem; max-width: 100% }
.kitty select { width: 8rem; min-width: 0; background-color: var(--paper) }

.gap { padding: 0.8rem 1.1rem; border: 1px solid var(--gold); border-radius: 14px; background: var(--gold-wash); text-align: center }
.gap strong { color: var(--gold) }
