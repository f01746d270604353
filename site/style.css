@import "stet/look";

@palette { color: #8c2f4e; gray: warm }

/* The shared screen is light and a private one dark, whatever the device prefers, so that anybody
   can tell from across the room whether to look away. frame.css does that job in forced colors. */
:root {
  --font-heading: "Iowan Old Style", "Palatino Linotype", Palatino, Georgia, "Liberation Serif", serif;
  --font-size: 16px;
  --radius: 10px;
  --spacing: 4.75px;
  --paper: #fbf5e9;
  --sheet: #fffdf8;
  --ink: #33202a;
  --soft-ink: #6b5760;
  --rule: #e7d9bf;
  --gold: #b98a2f;
  --gold-ink: #825c12;
  --gold-wash: #f7ebcf;
  --wine: #8c2f4e;
  --shadow: 0 1px 2px #4a2a1014, 0 12px 32px -12px #4a2a1038;
}

.dark {
  --paper: #24121c;
  --sheet: #341c29;
  --ink: #f8ece4;
  --soft-ink: #cfb8bf;
  --rule: #563546;
  --gold: #e5bb66;
  --gold-ink: #e5bb66;
  --gold-wash: #482a35;
}

.light, .dark { background: var(--paper); color: var(--ink) }

h1, h2, h3, p { margin: 0 }

h1, h2, h3 { font-family: var(--font-heading); font-weight: 500; text-wrap: balance }
h1 { font-size: clamp(2rem, 5vw, 2.75rem); line-height: 1.1 }
h2 { font-size: 1.5rem; line-height: 1.2 }
h3 { font-size: 1.2rem }

/* A heading takes the focus on each new screen, for the sake of screen readers. */
h1:focus-visible { outline: none }

.screen {
  display: grid;
  grid-template-columns: minmax(0, 1fr);
  align-content: start;
  gap: 2rem;
  width: min(100% - 2rem, var(--screen-width, 58rem));
  margin-inline: auto;
  padding-block: 1.5rem 3rem;
  overflow-wrap: anywhere;
  animation: arrive 0.35s ease-out;
}

.title { display: grid; gap: 0.7rem; justify-items: center; text-align: center }

.eyebrow {
  color: var(--gold-ink);
  font-size: 0.78rem;
  font-weight: 600;
  letter-spacing: 0.16em;
  text-transform: uppercase;
}

.lede { max-width: 37rem; color: var(--soft-ink); font-size: 1.1rem; line-height: 1.55; text-wrap: pretty }
.hint { color: var(--soft-ink); font-size: 0.9rem }

.problem { color: var(--destructive); font-weight: 600; text-align: center }

.sheet {
  display: grid;
  grid-template-columns: minmax(0, 1fr);
  align-content: start;
  gap: 1rem;
  padding: clamp(1rem, 3vw, 1.6rem);
  border: 1px solid var(--rule);
  border-radius: 16px;
  background: var(--sheet);
}

.medallion {
  display: grid;
  flex: none;
  place-items: center;
  width: 2.6rem;
  height: 2.6rem;
  border-radius: 50%;
  background: var(--gold-wash);
  color: var(--gold-ink);
}

.medallion svg { width: 1.25rem; height: 1.25rem }

.bare { margin: 0; padding: 0; list-style: none }
.bare > li { margin: 0 }

.halves {
  display: grid;
  grid-template-columns: repeat(auto-fit, minmax(min(19rem, 100%), 1fr));
  gap: 1.25rem;
  max-width: none;
}

.lines > li { display: flex; align-items: center; justify-content: space-between; gap: 0.85rem; padding-block: 0.55rem }
.lines > li > :last-child { flex: none }
.lines > li + li { border-top: 1px solid var(--rule) }

.questions { display: grid; grid-template-columns: minmax(0, 1fr); gap: 0.5rem }

.question {
  display: flex;
  flex-wrap: wrap;
  align-items: center;
  gap: 0.7rem 0.85rem;
  padding: 0.7rem 0.85rem;
  border: 1px solid transparent;
  border-radius: 14px;
  background: var(--sheet);
}

.words { display: grid; flex: 1 1 10rem; gap: 0.1rem; min-width: 0 }
.words small { color: var(--soft-ink); font-size: 0.86rem }

.buttons { display: flex; flex-wrap: wrap; gap: 0.75rem; justify-content: center }
button.large { height: auto; min-height: 3rem; padding-inline: 1.6rem; border-radius: 2rem; font-size: 1.05rem }

.dark .input, .dark label > input:not([type]) { background: var(--paper) }
.dark button.primary { border-color: transparent; background: var(--gold); color: #2b1520 }
.dark button.primary:hover { background: #f2d08a }

dialog.confirm h2 { margin-bottom: 0.5rem }

@keyframes arrive { from { opacity: 0; translate: 0 0.5rem } }

@media (prefers-reduced-motion: reduce) {
  *, ::before, ::after { animation: none !important; transition: none !important }
}
