/* Where there's no room for both the title and the first card, they scroll together. */
.beach { position: absolute; inset: 0; display: flex; flex-direction: column; justify-content: space-between; overflow-y: auto }

.title { margin: 4vh calc(4 * var(--unit)) 0.4rem; text-align: center; text-shadow: 0 2px 18px rgb(24 14 48 / 0.75); pointer-events: none }
h1 { margin: 0; font: 400 clamp(1.7rem, min(5.4vw, 8vh), 4rem) / 1.05 var(--font-heading); color: white }
.title p { margin: 0.4rem 0 0; font-size: clamp(0.95rem, 2vw, 1.25rem); color: white }

.how { display: grid; gap: 0.45rem; margin: 0; padding: 0; list-style: none; font-size: 0.95rem; line-height: 1.3 }
.how li { display: grid; grid-template-columns: 3.4rem 1fr; gap: 0.6rem; align-items: center; margin: 0 }
.how span { display: flex; justify-content: center; gap: 0.2rem; font-weight: 700 }
.how kbd { min-width: 1.5rem; font-size: 0.95rem; text-align: center; color: white; border: 1px solid rgb(255 255 255 / 0.35) }
.how i { width: 2rem; height: 0.8rem; border: 2px solid; border-radius: 50%; background: color-mix(in srgb, currentColor 50%, transparent) }
.how .touch { display: none }

@media (pointer: coarse) {
  .how .touch { display: grid }
  .how .keys { display: none }
}

.welcome { max-width: 64rem; margin-bottom: var(--foot); align-items: center }
.welcome .how { grid-row: span 2 }
.start { gap: 0.6rem }

.lakes { display: grid; grid-template-columns: repeat(3, 1fr); gap: 0.5rem }
.lake { --sky: 1.15rem; display: grid; gap: 0; align-content: start; justify-items: center; padding: calc(var(--sky) + 0.3rem) 0.2rem 0.4rem; border-radius: 0.6rem; color: white; line-height: 1.25; text-align: center; opacity: 0.75 }
.lake:hover { opacity: 1 }
.lake[aria-pressed="true"] { opacity: 1; box-shadow: 0 0 0 2px white }
.lake b { font-size: 0.92rem }
.lake small { color: #dfe8f5; font-size: 0.78rem }
.lake .points { font-size: 0.78rem; font-weight: 700 }
.lake.heron { background: linear-gradient(#f08f78, #ffc98a var(--sky), #4a3d68 var(--sky), #0c2f45) }
.lake.ferry { background: linear-gradient(#6cb0d6, #f6f0d8 var(--sky), #2a6272 var(--sky), #07474f) }
.lake.long { background: linear-gradient(#1b2858, #6f86b8 var(--sky), #161f45 var(--sky), #04101f) }

/* The pause card is in the middle, unless that would put it over the toolbar. */
.middle { position: absolute; inset: 0; display: grid; grid-template: minmax(calc(3.6 * var(--unit)), 1fr) minmax(0, auto) minmax(0.4rem, 1fr) / 100%; pointer-events: none }
.paused { grid-row: 2; max-width: 30rem; overflow-y: auto; pointer-events: auto }

/* The first card has two layouts. In the wide one, the lakes are beside how to play. */

@media (width > 40em) {
  .welcome { grid-template-columns: 1fr min(26rem, 52%); gap: 0.7rem 1.6rem }
  .start { display: grid; grid-template-columns: 1fr auto }
}

@media (width > 40em) and (height <= 32.5em) {
  .welcome { column-gap: 1rem }
}

/* In the stacked one, they're below it. Each query after the first is for part of its range, and
   wins over those above it. */

@media (width <= 40em) {
  .title { margin: calc(3.6 * var(--unit)) 1rem 0.4rem }
  .lake { --sky: 0.8rem }
  .start { display: flex; flex-wrap: wrap }
  .start .primary { flex: auto }
}

/* On a phone that's held sideways, how to play takes two columns, in a pause too. */
@media (30em <= width <= 40em) and (height <= 32.5em) {
  .how { grid-template: auto auto / 1fr 1.3fr; grid-auto-flow: column }
  .how li { gap: 0.3rem }
  .how .touch { grid-row: span 2 }
}

@media (width <= 26.25em) {
  .lake { padding-inline: 0 }
}

/* Here the card leaves just a strip for the title. */
@media (width <= 40em) and (height <= 26.25em), (width <= 26.25em) and (height <= 33.75em) {
  .title { margin: 1rem calc(4 * var(--unit)) 0.4rem }
  .welcome { row-gap: 0.4rem }
  .lake { --sky: 0.4rem }
}

/* Only enlarged text makes a window this narrow. */
@media (width < 20em) {
  .title { margin: 0.6rem 0.8rem 0.4rem; text-align: start }
  h1 { margin-right: calc(3 * var(--unit)) }
  .how li { grid-template-columns: 3.2rem 1fr; gap: 0.3rem }
  .lakes { gap: 0.25rem }
  .start { gap: 0.4rem }
  .start button { flex: auto }
}

/* Smaller text for small windows, in either layout. */

@media (height <= 520px) {
  .how { font-size: 0.82rem }
}

@media (width <= 420px) {
  .lake b { font-size: clamp(0.76rem, 3.8vw, 0.92rem) }
  .lake small, .lake .points { font-size: 0.72rem }
}

@media (width <= 640px) and (height <= 420px), (width <= 420px) and (height <= 540px) {
  .title p { margin: 0.1rem 0 0; font-size: 0.8rem; line-height: 1.3 }
}
