.receipt { width: min(100%, 40rem); margin-inline: auto }
.tally { color: var(--soft-ink); text-align: center }
