.shared, .private { display: flex; flex-direction: column; min-height: 100dvh }
.bunting { flex: none; height: 76px; background: url(../../bunting.svg) repeat-x center top }

footer {
  margin-top: auto;
  padding: 1.25rem 1rem;
  color: var(--soft-ink);
  font-size: 0.85rem;
  text-align: center;
  text-wrap: balance;
}

footer :global(svg) { display: inline; margin-inline-end: 0.5em; vertical-align: -0.15em }

.private { --screen-width: 40rem }

.bar {
  display: flex;
  align-items: center;
  justify-content: space-between;
  gap: 1rem;
  padding: 0.6rem 1rem;
  border-bottom: 1px solid var(--rule);
  font-size: 0.9rem;
}

.bar span { display: flex; gap: 0.5rem; align-items: center; color: var(--gold); overflow-wrap: anywhere }

/* The margin brings the top of the page back into sight when the heading takes the focus. */
h1 { scroll-margin-top: 100vh }
.private h1 { font-size: clamp(1.7rem, 5vw, 2.3rem) }

@media (width < 40rem) {
  .bunting { height: 54px; background-size: auto 100% }
}

/* The device chooses the colors here, and any screen may be light or dark. So a private one has a
   frame, whose sides are wide since they're all that shows once it's scrolled. */
@media (forced-colors: active) {
  .private { border: solid CanvasText; border-width: 2.5rem clamp(1rem, 50vw - 21rem, 10vw) }
}

@media print {
  .bunting, footer { display: none }
}
