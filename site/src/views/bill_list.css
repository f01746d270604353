.bills:empty { display: none }
.bills .words { flex-basis: 5rem }
.bills > li > span { flex: none }
.bills .needs-payer { color: var(--destructive); font-weight: 600 }
.controls { display: flex; margin-inline: -0.4rem }
.add { display: flex; flex-wrap: wrap; align-items: center; gap: 0.5rem 1rem }

.totals { display: flex; flex-wrap: wrap; justify-content: space-between; gap: 0.5rem 1rem; margin: 0; padding-top: 1rem; border-top: 1px solid var(--rule) }
.totals dt { color: var(--soft-ink); font-size: 0.86rem }
.totals dd { margin: 0; color: var(--soft-ink); font: 1.5rem var(--font-heading) }
.totals .real { text-align: end }
.totals .real dd { color: var(--ink) }

.editor { width: min(26rem, 100vw - 1.5rem); max-width: none; background: var(--sheet) }
form { display: grid; grid-template-columns: minmax(0, 1fr); gap: 0.8rem }

@media print {
  .controls, .add { display: none }
}
