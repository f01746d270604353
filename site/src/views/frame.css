.shared { display: flex; flex-direction: column; min-height: 100dvh }
.bunting { flex: none; height: 76px; background: url(../../bunting.svg) repeat-x center top }

footer {
  margin-top: auto;
  padding: 1.25rem 1rem;
  color: var(--soft-ink);
  font-size: 0.85rem;
  text-align: center;
}

footer :global(svg) { display: inline; margin-inline-end: 0.5em; vertical-align: -0.15em }

h1 { overflow-wrap: anywhere }

@media (width < 40rem) {
  .bunting { height: 54px; background-size: auto 100% }
}

@media print {
  .bunting, footer { display: none }
}
