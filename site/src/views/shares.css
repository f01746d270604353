.shares { padding-inline: 1rem; border-radius: 12px; background: var(--gold-wash) }
.sealed { display: flex; gap: 0.7rem; padding: 1rem; border-radius: 12px; background: var(--gold-wash) }
.sealed :global(svg) { flex: none; margin-top: 0.2rem; color: var(--gold-ink) }
