button { border-radius: 2rem; background: var(--gold-wash); padding-inline: 1.1rem }
button:hover { background: var(--rule) }

@media print {
  .buttons { display: none }
}
