.score, .instruments { position: absolute; font-size: var(--unit); pointer-events: none }

.score { top: 1em; left: 1.4em; text-shadow: 0 1px 10px rgb(20 14 40 / 0.7) }
.score p { margin: 0; font-size: 1.15em; font-weight: 600; font-variant-numeric: tabular-nums }
.score strong { display: inline-block; font: calc(3.4 * var(--unit)) / 1 var(--font-heading); animation: pop 0.3s ease-out }
.score span { opacity: 0.8; font-weight: 400 }

.badges { display: flex; gap: 0.1em; margin-block: 0.2em 0.4em }
.sign { flex: none; width: 1.15em; height: 1.15em; font-size: var(--unit); stroke: #081020; stroke-linecap: round; stroke-linejoin: round }
.sign path { fill: none; stroke-width: 2 }
.sign.ahead { scale: 0.55 }

#callout b, #face { border-radius: 1em; color: #081020; text-shadow: none; white-space: nowrap }
#callout { height: 2em }
#callout b { display: inline-block; padding: 0.09em 0.52em; font-size: 1.15em; animation: pop 0.3s ease-out }
#face { position: absolute; left: 0; bottom: calc(100% + 0.75em); padding: 0.125em 0.5em; font-size: 0.8em }

@keyframes pop { from { scale: 1.3 } }

.instruments {
  bottom: max(1em, env(safe-area-inset-bottom));
  left: 50%;
  translate: -50%;
  display: flex;
  align-items: center;
  gap: 0.6em;
  padding: 0.2em 1.1em;
  border-radius: 1.1em;
  background: rgb(8 16 32 / 0.55);
}

#advice {
  position: absolute;
  inset: auto 0 100%;
  margin: 0 0 0.32em;
  font-size: 1.25em;
  font-weight: 700;
  text-align: center;
  text-shadow: 0 1px 6px #06101f;
}

.gauge { display: grid; gap: 0.15em; width: 5.2em; --level: #dfe8f5 }
.gauge.low { --level: #ff9a62 }
.gauge span { font-size: 0.72em; letter-spacing: 0.08em; text-transform: uppercase; opacity: 0.75 }
.gauge b { color: var(--level); font-size: 1.05em; font-variant-numeric: tabular-nums; white-space: nowrap }
.gauge div { height: 4px; border-radius: 2px; background: rgb(255 255 255 / 0.18) }
.gauge i { display: block; height: 100%; border-radius: 2px; background: var(--level) }

.dial { flex: none; width: clamp(6em, 17vh, 8.6em); font-size: var(--unit) }
.dial rect { fill: rgb(255 255 255 / 0.07); stroke: rgb(255 120 130 / 0.75) }
.dial ellipse { fill: rgb(159 245 216 / 0.2) }
.dial .bite { fill: rgb(159 245 216 / 0.3); stroke: rgb(255 255 255 / 0.85); stroke-width: 0.7 }
.dial path { stroke: rgb(255 255 255 / 0.6); stroke-width: 0.7 }

.joystick, .joystick i { position: absolute; border-radius: 50%; pointer-events: none }
.joystick { width: 112px; height: 112px; margin: -56px; border: 2px solid rgb(255 255 255 / 0.35) }
.joystick i { inset: 34px; background: rgb(255 255 255 / 0.5) }

/* As style.css explains, the layout goes by em, and the sizes of text by pixels. */

@media (max-width: 26.25em) {
  .instruments { gap: 0.2em; padding-inline: 0.8em }
  .gauge { width: 4.4em }
  .dial { width: 7.4em }
}

/* On a phone that's held sideways, the middle is needed for the stone. */
@media (max-height: 32.5em) {
  .instruments { left: 1em; translate: none; gap: 0.2em; padding-inline: 0.7em }
  .gauge { width: 4.2em }
  .score { top: 0.5em; left: 1em }
}

@media (max-height: 520px) {
  .score p, #callout b { font-size: 0.95em; line-height: 1.25 }
  .score strong { font-size: calc(2 * var(--unit)) }
  .badges .sign { width: 0.95em; height: 0.95em }
}

/* Only enlarged text makes a window this narrow. */
@media (width < 20em) {
  .score { left: 0.6em }
  .instruments { left: 50%; translate: -50%; padding-inline: 0.4em }
  .instruments .dial { width: 5.4em }
  #advice { left: 3.6em }
}

/* Only zoom or enlarged text makes one this short. */
@media (height < 20em) {
  .score { top: 0.3em }
  .badges { margin-bottom: 0.1em }
  #callout { height: 1.4em; line-height: 1 }
  .instruments { bottom: 0.3em; line-height: 1.1 }
  .instruments .dial { width: 4.2em }
  #advice { left: 3.6em; margin: 0; white-space: nowrap }
  #face { bottom: calc(100% + 0.1em) }
}

@media (prefers-reduced-motion: reduce) {
  .score strong, #callout b { animation: none }
}
