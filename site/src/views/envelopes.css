.envelopes { width: 100%; display: flex; flex-wrap: wrap; justify-content: center; gap: 1.25rem 1.5rem }
.envelopes li { width: min(12rem, 50% - 0.75rem) }

.envelopes button {
  display: grid;
  grid-template-columns: minmax(0, 1fr);
  justify-items: center;
  gap: 0.4rem;
  width: 100%;
  padding: 0.6rem;
  border-radius: 14px;
  text-align: center;
  transition: translate 0.15s;
}

.envelopes button:hover { translate: 0 -4px }
small { padding: 0.2rem 0.8rem; border-radius: 1rem; color: var(--soft-ink); font-size: 0.85rem }
small.waiting { background: var(--wine); color: #fff }
strong { margin-top: 0.4rem; font: 1.45rem / 1.2 var(--font-heading) }
.tally { color: var(--soft-ink); text-align: center }

@media (width < 40rem) {
  .envelopes { row-gap: 0 }
  .envelopes li { width: min(8.5rem, 50% - 0.75rem) }
}
