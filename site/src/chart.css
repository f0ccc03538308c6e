.chart {
  position: absolute;
  right: 1em;
  bottom: 1em;
  min-width: 6em;
  height: min(46vh, 26em);
  border-radius: 0.8em;
  font-size: var(--unit);
  background: rgb(8 16 32 / 0.75);
  box-shadow: 0 0 0 1px rgb(255 255 255 / 0.14);
  fill: none;
  stroke-linecap: round;
  stroke-linejoin: round;
  pointer-events: none;
  container-type: size;
  overflow: hidden;
}

/* This keeps the stone a fifth of the way up the frame, until either shore is at its edge. */
.chart svg { position: absolute; bottom: 0; width: 100%; height: auto; translate: 0 clamp(0px, var(--progress) - 20cqh, 100% - 100cqh) }

.shore { stroke: #b9a184; stroke-width: 8 }
.chop { fill: rgb(255 110 110 / 0.28); stroke: rgb(255 140 130 / 0.8); stroke-dasharray: 2 3 }
.swell { fill: rgb(130 190 255 / 0.18) }
.wake { stroke-width: 3 }
.trail { stroke: rgb(255 255 255 / 0.7); stroke-width: 1.5 }
.record { stroke: #9ff5d8; stroke-width: 1.2; stroke-dasharray: 4 4 }
.gate { stroke-width: 1.4 }
.halo { fill: rgb(8 16 32 / 0.6) }
.buoy { stroke: #081020; stroke-width: 0.6 }
.ghost-stone { fill: rgb(255 255 255 / 0.3); stroke: rgb(255 255 255 / 0.65) }
.stone { fill: white }

/* Where there's no room beside the instruments, the map goes above them. */
@media (width < 30em), (max-width: 47.5em) and (height > 32.5em) {
  .chart { right: 0.6em; bottom: 7.6em; min-width: min(29vw, 8em); height: 25vh }
}

@media (width < 30em) and (height < 20em) {
  .chart { bottom: 4.8em; height: min(25vh, 100% - 8.4em) }
}

.key { flex: none; width: 1.15rem; height: 1.15rem; fill: none }
