.title { position: absolute; inset: 4vh 4rem auto; text-align: center; text-shadow: 0 2px 18px rgb(24 14 48 / 0.75); pointer-events: none }
h1 { margin: 0; font: 400 clamp(1.7rem, min(5.4vw, 8vh), 4rem) / 1.05 var(--font-heading); color: white }
.title p { margin: 0.4rem 0 0; font-size: clamp(0.95rem, 2vw, 1.25rem); color: white }
h2 { margin: 0; font: 400 1.8rem / 1.15 var(--font-heading) }

.panel {
  --margin: 1rem;
  position: absolute;
  inset: auto 1rem var(--margin);
  display: grid;
  gap: 0.9rem;
  margin-inline: auto;
  padding: 1.1rem 1.4rem;
  border: 1px solid rgb(255 255 255 / 0.1);
  border-radius: 1.1rem;
  background: rgb(8 16 32 / 0.86);
  box-sizing: border-box;
}

button { min-height: 2.6rem; padding-inline: 1.1rem; font-size: 1rem; justify-content: center }
button:not(.primary, .plain) { border-color: transparent; background: rgb(255 255 255 / 0.14) }
button.primary { font-weight: 700 }

.how { display: grid; gap: 0.45rem; margin: 0; padding: 0; list-style: none; font-size: 0.95rem; line-height: 1.3 }
.how li { display: grid; grid-template-columns: 3.4rem 1fr; gap: 0.6rem; align-items: center; margin: 0 }
.how span { display: flex; justify-content: center; gap: 0.2rem; font-weight: 700 }
.how kbd { min-width: 1.5rem; font-size: 0.95rem; text-align: center; color: white; border: 1px solid rgb(255 255 255 / 0.35) }
.how i { width: 2rem; height: 0.8rem; border: 2px solid; border-radius: 50%; background: color-mix(in srgb, currentColor 50%, transparent) }
.gold { color: #ffcf5c }
.red { color: #ff4d5e }
.how .touch { display: none }

@media (pointer: coarse) {
  .how .touch { display: grid }
  .how .keys { display: none }
}

.welcome { max-width: 64rem; grid-template-columns: 1fr min(26rem, 52%); align-items: center; gap: 0.7rem 1.6rem }
.welcome .how { grid-row: span 2 }
.start { display: grid; grid-template-columns: 1fr auto; gap: 0.6rem }

.lakes { display: grid; grid-template-columns: repeat(3, 1fr); gap: 0.5rem }
.lake { --sky: 1.15rem; display: grid; gap: 0; align-content: start; justify-items: center; padding: calc(var(--sky) + 0.3rem) 0.2rem 0.4rem; border-radius: 0.6rem; color: white; line-height: 1.25; text-align: center; opacity: 0.75 }
.lake:hover { opacity: 1 }
.lake[aria-pressed="true"] { opacity: 1; box-shadow: 0 0 0 2px white }
.lake b { font-size: 0.92rem }
.lake small { color: #dfe8f5; font-size: 0.78rem }
.lake .points { font-size: 0.78rem; font-weight: 700 }
.lake.heron { background: linear-gradient(#f08f78, #ffc98a var(--sky), #4a3d68 var(--sky), #0c2f45) }
.lake.ferry { background: linear-gradient(#6cb0d6, #f6f0d8 var(--sky), #2a6272 var(--sky), #07474f) }
.lake.long { background: linear-gradient(#1b2858, #6f86b8 var(--sky), #161f45 var(--sky), #04101f) }

.paused { inset: 50% 1rem auto; translate: 0 -50%; max-width: 30rem }

/* The rings have the rest of the window, as picture/overview.stet says. */
.result { max-width: 58rem; max-height: calc(70% - var(--margin)); overflow-y: auto; grid-template-columns: 1fr auto auto; align-items: center; column-gap: 2rem; animation: rise 0.7s ease-out }
.result p { margin: 0.2rem 0 0; color: #c6d0e0; font-size: 0.95rem; line-height: 1.3 }
dl { display: flex; gap: 1.6rem; margin: 0; text-align: center }
dl div { display: flex; flex-direction: column; white-space: nowrap }
dt { color: #c6d0e0; font-size: 0.72rem; letter-spacing: 0.08em; text-transform: uppercase }
dd { margin: 0 }
.count { font: 2.4rem / 1.1 var(--font-heading) }
.best, .total { color: #c6d0e0; font-size: 0.8rem }
.best.new { color: #9ff5d8; font-weight: 700 }
.choices { display: grid; gap: 0.5rem }

@keyframes rise { from { opacity: 0; translate: 0 1.5rem } }

/* Five figures leave no room for the words beside them, so those go above. */
@media (max-width: 900px) {
  .result { max-width: 38rem; grid-template-columns: 1fr auto; gap: 0.4rem 1rem; padding-block: 0.7rem }
  .result hgroup { grid-column: 1 / -1 }
}

@media (max-width: 640px) {
  .title { inset: 3.6rem 1rem auto }
  .panel { grid-template-columns: 1fr; gap: 0.7rem; padding: 0.9rem 1rem }
  .lake { --sky: 0.8rem }
  .result { text-align: center }
  dl { justify-content: space-evenly; gap: 0.3rem }
  .count { font-size: min(2.4rem, 8vw) }
  .choices { grid-auto-flow: column }
}

@media (max-height: 520px) {
  .panel { --margin: 0.5rem; padding: 0.6rem 1rem; column-gap: 1rem }
  h2, .count { font-size: 1.4rem }
  .how, .result p { font-size: 0.82rem }
}

@media (min-width: 480px) and (max-width: 640px) and (max-height: 520px) {
  .how { grid-template: auto auto / 1fr 1.3fr; grid-auto-flow: column }
  .how li { gap: 0.3rem }
  .how .touch { grid-row: span 2 }
}

/* On a phone that's held sideways, the result keeps to half of the height. */
@media (min-width: 480px) and (max-height: 520px) {
  .result { grid-template-columns: 1fr auto; gap: 0.3rem 0.7rem; padding: 0.5rem 0.8rem; text-align: start }
  .result hgroup { grid-column: 1 / -1 }
  .result p { margin: 0 }
  dl { justify-content: space-between; gap: 0.3rem }
  .choices { grid-auto-flow: row; gap: 0.3rem }
  .choices button { min-height: 2.2rem; padding-inline: 0.7rem; font-size: 0.9rem }
}

@media (max-width: 420px) {
  .result { padding-inline: 0.6rem }
  .lake { padding-inline: 0 }
  .lake b { font-size: min(0.92rem, 3.8vw) }
  .lake small, .lake .points, .best, .total { font-size: 0.72rem }
}

/* Here the stacked card leaves just a strip for the title. */
@media (max-width: 640px) and (max-height: 420px), (max-width: 420px) and (max-height: 540px) {
  .title { inset: 1rem 4rem auto }
  .title p { display: none }
  .welcome { row-gap: 0.4rem }
  .lake { --sky: 0.4rem }
}

@media (prefers-reduced-motion: reduce) {
  .result { animation: none }
}
