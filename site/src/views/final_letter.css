.screen { gap: 1.25rem }
.paid { gap: 0; padding: 0.75rem clamp(1rem, 3vw, 1.6rem) }
.instruction { gap: 0.5rem; border-color: var(--gold); text-align: center }
.instruction h2 { color: var(--gold); font-size: 1.8rem }
