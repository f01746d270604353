aside {
  display: flex;
  flex-wrap: wrap;
  align-items: center;
  justify-content: center;
  gap: 0.5rem 1.5rem;
  width: min(100% - 2rem, 58rem);
  margin: 0.75rem auto 0;
  padding: 0.5rem 1rem;
  border-radius: 14px;
  background: var(--gold-wash);
  font-size: 0.92rem;
  text-align: center;
}

.buttons { gap: 0.25rem }
button:not(.ghost) { background: var(--ink); color: var(--paper) }

@media print {
  aside { display: none }
}
