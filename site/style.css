@import "stet/look";

@palette { color: #f2b25c }

:root { --font-heading: "Iowan Old Style", "Palatino Linotype", Georgia, serif }

body { margin: 0; overflow: hidden; background: #0c1626 }
main { position: fixed; inset: 0; overflow: hidden }
canvas { position: absolute; inset: 0; width: 100%; height: 100%; max-width: none; touch-action: none }
main > button { position: absolute; top: 1rem; right: 1rem }
