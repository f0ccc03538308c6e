/* Every window has just one of four layouts: wide, medium, sideways or stacked. `reserved_height` in
   picture/room.stet gives the room that's kept for each, and the rings have the rest. */

.result { position: absolute; inset: auto 0 var(--foot); max-width: 38rem; max-height: calc(var(--most-height) - var(--foot)); overflow-y: auto; align-items: center; animation: rise 0.7s ease-out }
p { margin: 0.2rem 0 0; color: #c6d0e0; font-size: 0.95rem; line-height: 1.3 }
dl { display: flex; flex-wrap: wrap; margin: 0; text-align: center }
dl div { display: flex; flex-direction: column; white-space: nowrap }
dt { color: #c6d0e0; font-size: 0.72rem; letter-spacing: 0.08em; text-transform: uppercase }
dd { margin: 0 }
.count { font: 2.4rem / 1.1 var(--font-heading) }
.best, .total { color: #c6d0e0; font-size: 0.8rem }
.best.new { color: #9ff5d8; font-weight: 700 }

@keyframes rise { from { opacity: 0; translate: 0 1.5rem } }

@media (prefers-reduced-motion: reduce) {
  .result { animation: none }
}

/* Wide: the words, the figures and the buttons are in one row. */
@media (width > 56.25em) and (height > 32.5em) {
  .result { max-width: 58rem; grid-template-columns: 1fr auto auto; column-gap: 2rem }
  dl { gap: 1.6rem }
  .choices { display: grid; gap: 0.5rem }
}

/* Medium: five figures leave no room for the words beside them, so those go above. */
@media (40em < width <= 56.25em) and (height > 32.5em) {
  .result { grid-template-columns: 1fr auto; gap: 0.4rem 1rem; padding-block: 0.7rem }
  hgroup { grid-column: 1 / -1 }
  dl { gap: 1.6rem }
  .choices { display: grid; gap: 0.5rem }
}

/* Sideways: like medium, but tight enough to keep to half of a phone that's held sideways. */
@media (width >= 30em) and (height <= 32.5em) {
  .result { grid-template-columns: 1fr auto; gap: 0.3rem 0.7rem; padding: 0.5rem 0.8rem }
  hgroup { grid-column: 1 / -1 }
  p { margin: 0 }
  dl { justify-content: space-between; gap: 0.3rem }
  .choices { display: grid; gap: 0.3rem }
  .choices button { min-height: 2.2rem; padding-inline: 0.7rem }

  @media (width > 56.25em) { .result { max-width: 58rem } }
}

/* Stacked: the words, the figures and the buttons each have a row. */
@media (width < 30em), (width <= 40em) and (height > 32.5em) {
  .result { text-align: center }
  dl { justify-content: space-evenly; gap: 0.3rem }
  .choices { display: flex; flex-wrap: wrap; gap: 0.5rem }
  .choices button { flex: auto }

  @media (20em <= width <= 26.25em) { .result { padding-inline: 0.6rem } }

  /* Only enlarged text makes a window this narrow. The figures take two rows. */
  @media (width < 20em) {
    dl div { flex-basis: 30% }
    .choices { gap: 0.4rem }
  }
}

/* Smaller text for small windows, in any layout. */

@media (width <= 640px) and (height > 520px) {
  .count { font-size: clamp(1.6rem, 8vw, 2.4rem) }
}

@media (height <= 520px) {
  .count { font-size: 1.4rem }
  p { font-size: 0.82rem }

  @media (width >= 480px) { .choices button { font-size: 0.9rem } }
}

@media (width <= 420px) {
  .best, .total { font-size: 0.72rem }
}
