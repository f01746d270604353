.screen { gap: 1.5rem }
form { display: grid; grid-template-columns: minmax(0, 1fr); gap: 1.5rem; max-width: none; animation: arrive 0.25s ease-out }

.progress { display: flex; gap: 0.3rem }
.progress span { flex: 1; height: 4px; border-radius: 2px; background: var(--rule); transition: background 0.3s }
.progress .reached { background: var(--gold) }

.checked :global(.question.open) { border-color: var(--destructive) }

.sheet { text-align: center }
.promise { font: 1.35rem / 1.45 var(--font-heading); text-wrap: balance }
.promise strong { color: var(--gold) }
