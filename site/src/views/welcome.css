.screen { --screen-width: 64rem; gap: 3rem; margin-block: auto }
.hero { display: grid; grid-template-columns: 1.1fr 1fr; gap: 2.5rem; align-items: center }
.pitch { display: grid; gap: 1.1rem }
.pitch .buttons { justify-content: start; margin-top: 0.5rem }
.pitch .ghost { box-shadow: inset 0 0 0 1px var(--gold) }
h1 { font-size: clamp(2.6rem, 7vw, 4.4rem); line-height: 1.02 }
h1 em { color: var(--wine) }

.still-life { position: relative; aspect-ratio: 1.25; container-type: inline-size }

.invitation {
  --wreath-size: 36cqw;
  position: absolute;
  inset: 0 23% 16%;
  display: grid;
  justify-items: center;
  align-content: start;
  padding-top: 4cqw;
  outline: 1px solid var(--gold);
  outline-offset: -2cqw;
  background: var(--sheet);
  box-shadow: var(--shadow);
  color: var(--gold-ink);
  font: italic 4.6cqw / 1.2 var(--font-heading);
  rotate: -2deg;
}

.still-life .fanned { position: absolute; width: 29% }
.fanned-0 { left: 0; bottom: 12%; rotate: -14deg }
.fanned-1 { left: 23%; bottom: 3%; rotate: -5deg }
.fanned-2 { left: 47%; bottom: 3%; rotate: 4deg }
.fanned-3 { left: 70%; bottom: 12%; rotate: 13deg }

.steps { display: grid; grid-template-columns: repeat(3, 1fr); gap: 2rem }
.steps li { display: grid; gap: 0.5rem; align-content: start; padding-top: 1.25rem; border-top: 1px solid var(--gold) }
.steps :global(svg) { width: 1.6rem; height: 1.6rem; color: var(--wine) }
.steps h2 { font-size: 1.35rem }
.steps p { color: var(--soft-ink) }

@media (width < 48rem) {
  .screen { gap: 2rem }
  .hero, .steps { grid-template-columns: minmax(0, 1fr); gap: 1.5rem }
  .still-life { width: min(92%, 26rem); margin-inline: auto }
}
