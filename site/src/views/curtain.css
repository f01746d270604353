.pile { display: flex; justify-content: center; padding-bottom: 1.5rem }
.pile > :global(*) { max-width: 11rem; margin-inline: -0.5rem; rotate: -6deg }
.pile > :global(:nth-child(even)) { rotate: 5deg; translate: 0 0.75rem }
