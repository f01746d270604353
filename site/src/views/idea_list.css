.ideas { display: grid; grid-template-columns: repeat(auto-fill, minmax(min(22rem, 100%), 1fr)); gap: 0.9rem 2.5rem }
.ideas li { display: flex; align-items: center }
.ideas .words { margin-inline-start: 0.75rem }
.ideas button { flex: none }
.add { justify-self: start }

.editor { width: min(32rem, 100vw - 1.5rem); max-width: none; background: var(--sheet) }
form { display: grid; grid-template-columns: minmax(0, 1fr); gap: 0.8rem }
.pair { display: grid; grid-template-columns: minmax(0, 3fr) minmax(0, 2fr); gap: 0.6rem; align-items: start }

.pictures { display: grid; grid-template-columns: repeat(8, minmax(0, 2.6rem)); gap: 0.25rem }
.pictures button { width: 100%; height: auto; min-height: 0; aspect-ratio: 1 }
.pictures [aria-pressed="true"] { background: var(--wine); color: #fff }

.tasks { display: grid; grid-template-columns: minmax(0, 1fr) 3.8rem 5.8rem; gap: 0.3rem 0.5rem; align-items: center }
.tasks > input { min-height: 2rem; height: 2rem }

@media (forced-colors: active) {
  .pictures [aria-pressed="true"] { forced-color-adjust: none; background: CanvasText; color: Canvas }
}
