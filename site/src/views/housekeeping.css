.housekeeping button { color: var(--soft-ink) }

@media print {
  .housekeeping { display: none }
}
