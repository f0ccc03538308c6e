.score { position: absolute; top: 1rem; left: 1.4rem; text-shadow: 0 1px 10px rgb(20 14 40 / 0.7); pointer-events: none }
.score p { margin: 0; font-size: 1.15rem; font-weight: 600; font-variant-numeric: tabular-nums }
.score strong { display: inline-block; font: 3.4rem / 1 var(--font-heading); animation: pop 0.3s ease-out }
.score span { opacity: 0.8; font-weight: 400 }

.badges { display: flex; gap: 0.1rem; margin-block: 0.2rem 0.4rem }
.sign { flex: none; width: 1.15rem; height: 1.15rem; stroke: #081020; stroke-linecap: round; stroke-linejoin: round }
.sign path { fill: none; stroke-width: 2 }
.sign.ahead { scale: 0.55 }

#callout b, #face { padding: 0.1rem 0.6rem; border-radius: 1rem; color: #081020; text-shadow: none; white-space: nowrap }
#callout { height: 2rem }
#callout b { display: inline-block; font-size: 1.15rem; animation: pop 0.3s ease-out }
#face { position: absolute; left: 0; bottom: calc(100% + 0.6rem); padding-inline: 0.4rem; font-size: 0.8rem }

@keyframes pop { from { scale: 1.3 } }

.instruments {
  position: absolute;
  bottom: max(1rem, env(safe-area-inset-bottom));
  left: 50%;
  translate: -50%;
  display: flex;
  align-items: center;
  gap: 0.6rem;
  padding: 0.2rem 1.1rem;
  border-radius: 1.1rem;
  background: rgb(8 16 32 / 0.55);
  pointer-events: none;
}

#advice {
  position: absolute;
  inset: auto 0 100%;
  margin: 0 0 0.4rem;
  font-size: 1.25rem;
  font-weight: 700;
  text-align: center;
  text-shadow: 0 1px 6px #06101f;
}

.gauge { display: grid; gap: 0.15rem; width: 5.2rem; --level: #dfe8f5 }
.gauge.low { --level: #ff9a62 }
.gauge span { font-size: 0.72rem; letter-spacing: 0.08em; text-transform: uppercase; opacity: 0.75 }
.gauge b { color: var(--level); font-size: 1.05rem; font-variant-numeric: tabular-nums; white-space: nowrap }
.gauge div { height: 4px; border-radius: 2px; background: rgb(255 255 255 / 0.18) }
.gauge i { display: block; height: 100%; border-radius: 2px; background: var(--level) }

.dial { flex: none; width: clamp(6rem, 17vh, 8.6rem) }
.dial rect { fill: rgb(255 255 255 / 0.07); stroke: rgb(255 120 130 / 0.75) }
.dial ellipse { fill: rgb(159 245 216 / 0.2) }
.dial .bite { fill: rgb(159 245 216 / 0.3); stroke: rgb(255 255 255 / 0.85); stroke-width: 0.7 }
.dial path { stroke: rgb(255 255 255 / 0.6); stroke-width: 0.7 }

.joystick, .joystick i { position: absolute; border-radius: 50%; pointer-events: none }
.joystick { width: 112px; height: 112px; margin: -56px; border: 2px solid rgb(255 255 255 / 0.35) }
.joystick i { inset: 34px; background: rgb(255 255 255 / 0.5) }

@media (max-width: 420px) {
  .instruments { gap: 0.2rem; padding-inline: 0.8rem }
  .gauge { width: 4.4rem }
  .dial { width: 7.4rem }
}

/* On a phone that's held sideways, the middle is needed for the stone. */
@media (max-height: 520px) {
  .instruments { left: 1rem; translate: none; gap: 0.2rem; padding-inline: 0.7rem }
  .gauge { width: 4.2rem }
  .score { top: 0.5rem; left: 1rem }
  .score p, #callout b { font-size: 0.95rem; line-height: 1.25 }
  .score strong { font-size: 2rem }
  .badges .sign { width: 0.95rem; height: 0.95rem }
}

@media (prefers-reduced-motion: reduce) {
  .score strong, #callout b { animation: none }
}
