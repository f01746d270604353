.invitation {
  padding: clamp(2rem, 5vw, 2.75rem) 1.75rem;
  outline: 1px solid var(--gold);
  outline-offset: -0.7rem;
  background: var(--sheet);
  box-shadow: var(--shadow);
  animation: unfold 0.7s ease-out;
}

h1 { color: var(--wine); font-size: clamp(2.2rem, 6vw, 3.5rem); scroll-margin-top: 100vh }
.when { font: 1.45rem / 1.2 var(--font-heading) }
.where { margin-bottom: 0.5rem; color: var(--soft-ink); font: italic 1.25rem / 1.2 var(--font-heading) }

.jobs strong { max-width: 45%; font: 1.25rem var(--font-heading) }
.jobs .hired { color: var(--soft-ink); font-style: italic }
.jobs .words { flex-basis: 6rem }
.total { font: 1.5rem var(--font-heading) }

/* A closed envelope leaves room above it for the flap, which none of these needs. */
.title :global(.envelopes) { margin-top: -1rem }

.tested { display: grid; grid-template-columns: repeat(auto-fill, minmax(15rem, 1fr)); gap: 1rem }
.tested li { display: flex; gap: 0.75rem; align-items: center }
.chosen { font-weight: 600 }
.chosen .medallion { background: var(--wine); color: #fff }
.set-aside { color: var(--soft-ink) }
.set-aside .medallion { border: 1px dashed currentColor; background: none; color: inherit; opacity: 0.6 }

@keyframes unfold { from { opacity: 0; scale: 0.92 } }

@media print {
  .on-screen { display: none }
  .invitation { box-shadow: none }
}
