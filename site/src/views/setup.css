.pair { display: grid; grid-template-columns: repeat(2, minmax(0, 1fr)); gap: 0.6rem; align-items: end }
.reopens { text-align: center }
.add { justify-self: start }
fieldset { display: grid; gap: 0.6rem; min-width: 0; margin: 0; padding: 0; border: 0 }

.dates { display: grid; gap: 0.35rem }

.dates li {
  display: flex;
  align-items: center;
  justify-content: space-between;
  padding: 0.15rem 0.25rem 0.15rem 0.8rem;
  border-radius: var(--radius);
  background: var(--gold-wash);
}

.another { display: flex; gap: 0.6rem }
.another input { flex: 1; min-width: 0 }
