/* Where there's no room for both the title and the first card, they scroll together. */
.beach { position: absolute; inset: 0; display: flex; flex-direction: column; justify-content: space-between; overflow-y: auto }

.title { margin: 4vh calc(4 * var(--unit)) 0.4rem; text-align: center; text-shadow: 0 2px 18px rgb(24 14 48 / 0.75); pointer-events: none }
h1 { margin: 0; font: 400 clamp(1.7rem, min(5.4vw, 8vh), 4rem) / 1.05 var(--font-heading); color: white }
.title p { margin: 0.4rem 0 0; font-size: clamp(0.95rem, 2vw, 1.25rem); color: white }
h2 { margin: 0; font: 400 1.8rem / 1.15 var(--font-heading) }

.panel {
  --side: 1rem;
  --foot: 1rem;
  display: grid;
  gap: 0.9rem;
  width: calc(100% - 2 * var(--side));
  margin-inline: auto;
  padding: 1.1rem 1.4rem;
  border: 1px solid rgb(255 255 255 / 0.1);
  border-radius: 1.1rem;
  background: rgb(8 16 32 / 0.86);
  box-sizing: border-box;
}

button { min-height: 2.6rem; padding-inline: 1.1rem; font-size: 1rem; justify-content: center }
button:not(.primary, .plain) { border-color: transparent; background: rgb(255 255 255 / 0.14) }
button.primary { font-weight: 700 }

.how { display: grid; gap: 0.45rem; margin: 0; padding: 0; list-style: none; font-size: 0.95rem; line-height: 1.3 }
.how li { display: grid; grid-template-columns: 3.4rem 1fr; gap: 0.6rem; align-items: center; margin: 0 }
.how span { display: flex; justify-content: center; gap: 0.2rem; font-weight: 700 }
.how kbd { min-width: 1.5rem; font-size: 0.95rem; text-align: center; color: white; border: 1px solid rgb(255 255 255 / 0.35) }
.how i { width: 2rem; height: 0.8rem; border: 2px solid; border-radius: 50%; background: color-mix(in srgb, currentColor 50%, transparent) }
.gold { color: #ffcf5c }
.red { color: #ff4d5e }
.how .touch { display: none }

@media (pointer: coarse) {
  .how .touch { display: grid }
  .how .keys { display: none }
}

.welcome { max-width: 64rem; margin-bottom: var(--foot); grid-template-columns: 1fr min(26rem, 52%); align-items: center; gap: 0.7rem 1.6rem }
.welcome .how { grid-row: span 2 }
.start { display: grid; grid-template-columns: 1fr auto; gap: 0.6rem }

.lakes { display: grid; grid-template-columns: repeat(3, 1fr); gap: 0.5rem }
.lake { --sky: 1.15rem; display: grid; gap: 0; align-content: start; justify-items: center; padding: calc(var(--sky) + 0.3rem) 0.2rem 0.4rem; border-radius: 0.6rem; color: white; line-height: 1.25; text-align: center; opacity: 0.75 }
.lake:hover { opacity: 1 }
.lake[aria-pressed="true"] { opacity: 1; box-shadow: 0 0 0 2px white }
.lake b { font-size: 0.92rem }
.lake small { color: #dfe8f5; font-size: 0.78rem }
.lake .points { font-size: 0.78rem; font-weight: 700 }
.lake.heron { background: linear-gradient(#f08f78, #ffc98a var(--sky), #4a3d68 var(--sky), #0c2f45) }
.lake.ferry { background: linear-gradient(#6cb0d6, #f6f0d8 var(--sky), #2a6272 var(--sky), #07474f) }
.lake.long { background: linear-gradient(#1b2858, #6f86b8 var(--sky), #161f45 var(--sky), #04101f) }

/* The pause card is in the middle, unless that would put it over the toolbar. */
.middle { position: absolute; inset: 0; display: grid; grid-template: minmax(calc(3.6 * var(--unit)), 1fr) minmax(0, auto) minmax(0.4rem, 1fr) / 100%; pointer-events: none }
.paused { grid-row: 2; max-width: 30rem; overflow-y: auto; pointer-events: auto }

/* The rings have the rest of the window, as picture/room.stet says. */
.result { position: absolute; inset: auto 0 var(--foot); max-width: 58rem; max-height: calc(var(--most-height) - var(--foot)); overflow-y: auto; grid-template-columns: 1fr auto auto; align-items: center; column-gap: 2rem; animation: rise 0.7s ease-out }
.result p { margin: 0.2rem 0 0; color: #c6d0e0; font-size: 0.95rem; line-height: 1.3 }
dl { display: flex; flex-wrap: wrap; gap: 1.6rem; margin: 0; text-align: center }
dl div { display: flex; flex-direction: column; white-space: nowrap }
dt { color: #c6d0e0; font-size: 0.72rem; letter-spacing: 0.08em; text-transform: uppercase }
dd { margin: 0 }
.count { font: 2.4rem / 1.1 var(--font-heading) }
.best, .total { color: #c6d0e0; font-size: 0.8rem }
.best.new { color: #9ff5d8; font-weight: 700 }
.choices { display: grid; gap: 0.5rem }

@keyframes rise { from { opacity: 0; translate: 0 1.5rem } }

/* The layout goes by em, so that larger text is given a smaller window's. */

/* Five figures leave no room for the words beside them, so those go above. */
@media (max-width: 56.25em) {
  .result { max-width: 38rem; grid-template-columns: 1fr auto; gap: 0.4rem 1rem; padding-block: 0.7rem }
  .result hgroup { grid-column: 1 / -1 }
}

@media (max-width: 40em) {
  .title { margin: calc(3.6 * var(--unit)) 1rem 0.4rem }
  .panel { grid-template-columns: 100%; gap: 0.7rem; padding: 0.9rem 1rem }
  .lake { --sky: 0.8rem }
  .result { text-align: center }
  dl { justify-content: space-evenly; gap: 0.3rem }
  .start, .choices { display: flex; flex-wrap: wrap }
  .start .primary, .choices button { flex: auto }
}

@media (max-height: 32.5em) {
  .panel { --foot: 0.5rem; padding: 0.6rem 1rem; column-gap: 1rem }
}

@media (30em <= width <= 40em) and (max-height: 32.5em) {
  .how { grid-template: auto auto / 1fr 1.3fr; grid-auto-flow: column }
  .how li { gap: 0.3rem }
  .how .touch { grid-row: span 2 }
}

/* On a phone that's held sideways, the result keeps to half of the height. */
@media (min-width: 30em) and (max-height: 32.5em) {
  .result { grid-template-columns: 1fr auto; gap: 0.3rem 0.7rem; padding: 0.5rem 0.8rem; text-align: start }
  .result hgroup { grid-column: 1 / -1 }
  .result p { margin: 0 }
  dl { justify-content: space-between; gap: 0.3rem }
  .choices { display: grid; gap: 0.3rem }
  .choices button { min-height: 2.2rem; padding-inline: 0.7rem }
}

@media (max-width: 26.25em) {
  .result { padding-inline: 0.6rem }
  .lake { padding-inline: 0 }
}

/* Here the stacked card leaves just a strip for the title. */
@media (max-width: 40em) and (max-height: 26.25em), (max-width: 26.25em) and (max-height: 33.75em) {
  .title { margin: 1rem calc(4 * var(--unit)) 0.4rem }
  .welcome { row-gap: 0.4rem }
  .lake { --sky: 0.4rem }
}

/* Only enlarged text makes a window this narrow. */
@media (width < 20em) {
  .title { margin: 0.6rem 0.8rem 0.4rem; text-align: start }
  h1 { margin-right: calc(3 * var(--unit)) }
  .panel { --side: 0.3rem; --foot: 0.3rem; gap: 0.4rem; padding: 0.5rem }
  button { padding-inline: 0.5rem }
  .how li { grid-template-columns: 3.2rem 1fr; gap: 0.3rem }
  .lakes { gap: 0.25rem }
  dl div { flex-basis: 30% }
  .start, .choices { gap: 0.4rem }
  .start button { flex: auto }
}

/* The sizes of text go by pixels, so that a larger font never makes any smaller. */

@media (max-width: 640px) {
  .count { font-size: clamp(1.6rem, 8vw, 2.4rem) }
}

@media (max-height: 520px) {
  h2, .count { font-size: 1.4rem }
  .how, .result p { font-size: 0.82rem }
}

@media (min-width: 480px) and (max-height: 520px) {
  .choices button { font-size: 0.9rem }
}

@media (max-width: 420px) {
  .lake b { font-size: clamp(0.76rem, 3.8vw, 0.92rem) }
  .lake small, .lake .points, .best, .total { font-size: 0.72rem }
}

@media (max-width: 640px) and (max-height: 420px), (max-width: 420px) and (max-height: 540px) {
  .title p { margin: 0.1rem 0 0; font-size: 0.8rem; line-height: 1.3 }
}

@media (prefers-reduced-motion: reduce) {
  .result { animation: none }
}
