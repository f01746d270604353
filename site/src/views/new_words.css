.new-words {
  display: flex;
  align-items: center;
  gap: 0.75rem;
  max-width: 40rem;
  margin-inline: auto;
  padding: 0.8rem 1.1rem;
  border: 1px solid var(--gold);
  border-radius: 14px;
  background: var(--gold-wash);
}

.new-words :global(svg) { flex: none; width: 1.25rem; height: 1.25rem; color: var(--gold-ink) }
