.screen { gap: 1.25rem }
.sheet { gap: 0.75rem }
.sheet header { display: flex; flex-wrap: wrap; align-items: baseline; justify-content: space-between; gap: 0.25rem 1rem }
.sheet header p { color: var(--soft-ink) }

.main { --color: var(--gold) }
.other { --color: #8fbfae }
.gauge { display: flex; height: 0.9rem; overflow: hidden; border-radius: 1rem; background: var(--rule) }
.gauge span { background: var(--color) }

.key::before {
  content: "";
  display: inline-block;
  width: 0.7rem;
  height: 0.7rem;
  margin-inline-end: 0.6rem;
  border-radius: 50%;
  background: var(--color);
}
