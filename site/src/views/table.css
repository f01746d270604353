.envelopes { display: flex; flex-wrap: wrap; justify-content: center; gap: 1.25rem 1.5rem }
.envelopes li { width: min(12rem, 50% - 0.75rem) }
strong { font: 1.45rem / 1.2 var(--font-heading); overflow-wrap: anywhere }
.tally { color: var(--soft-ink); text-align: center }
.housekeeping button { color: var(--soft-ink) }

@media print {
  .housekeeping { display: none }
}
