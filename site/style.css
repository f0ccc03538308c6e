@import "stet/look";

@palette { color: #f2b25c }

:root { --font-heading: "Iowan Old Style", "Palatino Linotype", Georgia, serif }

body { margin: 0; overflow: hidden; background: #0c1626 }

/* What can't scroll is sized by --unit, which follows the browser's text as far as there's room. */
main { position: fixed; inset: 0; overflow: hidden; --unit: min(1rem, 8vh, 6.2vw) }
canvas { position: absolute; inset: 0; width: 100%; height: 100%; max-width: none; touch-action: none }

.toolbar { position: absolute; z-index: 2; top: 0.8em; right: 0.8em; display: flex; gap: 0.5em; font-size: var(--unit) }
.toolbar button { width: 2.6em; height: 2.6em; min-width: 0; min-height: 0; padding: 0; border: 0; border-radius: 50%; background: rgb(8 16 32 / 0.5); color: white; font-size: 1em }
.toolbar svg { width: 1em; height: 1em; font-size: 1em }

/* This keeps white words readable against a morning sky. */
main.ferry::after { content: ""; position: absolute; inset: 0 0 auto; height: 24vh; background: linear-gradient(rgb(10 20 50 / 0.35), transparent); pointer-events: none }
main > :not(canvas) { z-index: 1 }

/* What the cards share. `:where` lets a rule in cards.css or result.css win over any of these. */
:where(.panel) {
  --side: 1rem;
  --foot: 1rem;
  display: grid;
  gap: 0.9rem;
  width: calc(100% - 2 * var(--side));
  margin-inline: auto;
  padding: 1.1rem 1.4rem;
  border: 1px solid rgb(255 255 255 / 0.1);
  border-radius: 1.1rem;
  background: rgb(8 16 32 / 0.86);
  box-sizing: border-box;
}

:where(.panel h2) { margin: 0; font: 400 1.8rem / 1.15 var(--font-heading) }
:where(.panel > div > button) { min-height: 2.6rem; padding-inline: 1.1rem; font-size: 1rem; justify-content: center }
:where(.panel > div > button:not(.primary, .plain)) { border-color: transparent; background: rgb(255 255 255 / 0.14) }
:where(.panel > div > button.primary) { font-weight: 700 }

/* In every sheet, layout goes by em, so that larger text is given a smaller window's. The sizes of
   text go by pixels, so that a larger font never makes any smaller.

   A card's spacing tightens in three steps, and the last that applies wins: in a narrow window, in a
   short one, and in one so narrow that only enlarged text makes it. */
@media (width <= 40em) {
  :where(.panel) { grid-template-columns: 100%; gap: 0.7rem; padding: 0.9rem 1rem }
}

@media (height <= 32.5em) {
  :where(.panel) { --foot: 0.5rem; padding: 0.6rem 1rem }
}

@media (width < 20em) {
  :where(.panel) { --side: 0.3rem; --foot: 0.3rem; gap: 0.4rem; padding: 0.5rem }
  :where(.panel > div > button) { padding-inline: 0.5rem }
}

@media (height <= 520px) {
  :where(.panel h2) { font-size: 1.4rem }
}

/* The only dialog is the legend. */
dialog { width: min(38rem, 100vw - 1rem); max-width: none; max-height: calc(100dvh - 1rem); padding: 1rem; background: #0c1626; font-size: clamp(0.78rem, 3vh, 0.9rem); line-height: 1.3 }
dialog ul { display: grid; grid-template-columns: repeat(auto-fit, minmax(min(14rem, 100%), 1fr)); gap: 0.35rem 1rem; margin: 0; padding: 0 }
dialog li { display: flex; align-items: center; gap: 0.6rem; margin: 0 }
