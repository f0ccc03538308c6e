button { position: absolute; top: 0.5rem; right: 0.5rem; min-height: 2rem; border-color: transparent; background: rgb(255 255 255 / 0.14) }
h3 { margin: 0.6em 0 0.3em; font: 400 1.4em / 1.15 var(--font-heading) }
h3:first-of-type { margin-top: 0 }
.about-dial { display: flex; flex-wrap: wrap; align-items: center; gap: 0.6rem }
.about-dial span { flex: 6rem }
p { margin: 0 }
