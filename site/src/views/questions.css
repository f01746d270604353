.trip { display: flex; gap: 1rem; align-items: center }
.trip .input { width: 7.5rem }
.trip .input:has(:disabled) { opacity: 0.4 }
.trip label { white-space: nowrap }
.hours { width: 8.5rem }

.amount { width: min(100%, 17rem); height: auto; margin: 0.5rem auto; color: var(--gold) }
.amount, .amount input { font: 2.6rem / 1.5 var(--font-heading) }
.amount input { height: auto; color: var(--ink) }

.leftovers { display: grid; gap: 0.4rem; color: var(--soft-ink); text-align: center }
.leftovers strong { color: var(--ink) }
