.wreath { display: grid; place-items: center; width: var(--wreath-size, 9rem); aspect-ratio: 1 }
.wreath > * { grid-area: 1 / 1 }
.wreath > svg { width: 100%; height: 100%; fill: var(--gold) }
.wreath path { fill: none; stroke: var(--gold); stroke-width: 1 }

.middle {
  display: grid;
  color: var(--wine);
  font: calc(var(--wreath-size, 9rem) * 0.36) / 1 var(--font-heading);
}

.middle :global(svg) { width: 1em; height: 1em; stroke-width: 1.4 }

.envelope { position: relative; display: block; width: 100%; container-type: inline-size }
.envelope svg { display: block; width: 100%; height: auto; filter: drop-shadow(0 6px 8px #3a1c0830) }
.inside { fill: #dcc08a }
.lining { fill: var(--wine); stroke: #ecd6a6; stroke-width: 3; stroke-linejoin: round }
.letter { fill: #fffdf8 }
.writing { stroke: #dccdb4; stroke-width: 3; stroke-linecap: round }
.pocket { fill: #f1dfb6 }
.crease { stroke: #dcc08a; stroke-width: 1 }
.flap { fill: #f8ebcc; stroke: #d8bb83; stroke-width: 1 }

.wax {
  position: absolute;
  top: 66%;
  left: 50%;
  width: 27cqw;
  height: 27cqw;
  translate: -50% -50%;
  border-radius: 48% 52% 50% 47% / 52% 47% 53% 48%;
  background: radial-gradient(circle at 35% 30%, #b04566, #77233f);
  box-shadow: inset 0 0 0 2.5cqw #8c2f4e, inset 0 0 0 3.2cqw #5f1a31, 0 1px 3px #0005;
  color: #f8e3c4;
  font: 12cqw / 1 var(--font-heading);
  animation: stamp 0.4s ease-out;
}

@keyframes stamp { from { scale: 1.8; opacity: 0 } }

.confetti { position: fixed; inset: 0; z-index: 1; overflow: hidden; pointer-events: none }
.confetti span { position: absolute; top: -1.5rem; width: 0.55rem; height: 0.95rem; background: #d9a441; animation: fall ease-in }
.confetti span:nth-child(3n) { background: var(--wine); --drift: -5rem }
.confetti span:nth-child(5n) { background: #4f7d6b; --drift: 7rem }
.confetti span:nth-child(7n) { background: #e7b9a6; border-radius: 50% }

@keyframes fall { to { translate: var(--drift, 2rem) 108vh; rotate: 1 2 1 900deg } }
