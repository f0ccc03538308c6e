// This runs in the page before the game does. It steps the frames, and says what's out of sight.

let waiting = [], clock = 0, path = [], rings = [], badges = []
window.requestAnimationFrame = callback => waiting.push(callback)

// Each frame is a quarter of a second, which is the longest that the game counts.
async function passFrames(count) {
  for (let frame = 0; frame < count; frame++) {
    while (waiting.length === 0) await new Promise(resolve => setTimeout(resolve))
    rings = []
    badges = []
    clock += 250
    for (const callback of waiting.splice(0)) callback(clock)
    await new Promise(resolve => setTimeout(resolve))
    for (const animation of document.getAnimations()) animation.finish()
  }
}

function watchPen(name, note) {
  const draw = CanvasRenderingContext2D.prototype[name]
  CanvasRenderingContext2D.prototype[name] = function (...values) {
    if (this.canvas.isConnected) note(...values)
    return draw.apply(this, values)
  }
}

// In the last view, a line through 49 points is a ring, and a circle of 8 pixels is a gate's badge.
watchPen("beginPath", () => path = [])
watchPen("moveTo", (x, y) => path.push([x, y]))
watchPen("lineTo", (x, y) => path.push([x, y]))
watchPen("stroke", () => path.length === 49 && rings.push(path))
watchPen("arc", (x, y, radius) => {
  if (radius === 8) badges.push([[x - 7, y], [x + 7, y], [x, y - 7], [x, y + 7]])
})

// How many rings and badges the last frame drew with nothing over them.
function countInSight() {
  const isClear = points => points.every(([x, y]) => document.elementFromPoint(x, y)?.tagName === "CANVAS")
  return [rings.filter(isClear).length, badges.filter(isClear).length]
}

// The words and the controls that are shown in these parts of the page.
function* piecesOf(selector) {
  for (const part of document.querySelectorAll(selector)) {
    const walker = document.createTreeWalker(part, NodeFilter.SHOW_TEXT)
    while (walker.nextNode()) {
      const text = walker.currentNode, element = text.parentElement
      if (!element.checkVisibility()) continue
      for (const word of text.data.matchAll(/\S+/g)) {
        const range = new Range()
        range.setStart(text, word.index)
        range.setEnd(text, word.index + word[0].length)
        yield { name: `"${word[0]}"`, element, part, shape: range }
      }
    }

    for (const element of part.querySelectorAll("button, .dial, .sign")) {
      const name = element.ariaLabel ?? element.textContent
      yield { name: `[${name}]`, element, part, shape: element }
    }
  }
}

function* ancestorsOf(element) {
  for (; element; element = element.parentElement) yield element
}

// A word's box is taller than its letters, so this leaves out some of its top and bottom.
function showsWhole({ element, part, shape }) {
  const box = shape.getBoundingClientRect()
  const spills = [...ancestorsOf(element)].filter(it => part.contains(it)).some(holder => {
    const edges = holder.getBoundingClientRect()
    return box.left < edges.left - 1 || box.right > edges.right + 1
  })

  const middle = [box.x + box.width / 2, box.y + box.height / 2], reach = 0.3 * box.height
  const spots = [
    [box.left + 2, middle[1]], [box.right - 2, middle[1]],
    [middle[0], middle[1] - reach], [middle[0], middle[1] + reach],
  ]

  return !spills && spots.every(([x, y]) => element.contains(document.elementFromPoint(x, y)))
}

function showsWhenScrolled(piece) {
  const scroller = [...ancestorsOf(piece.element)].find(it => {
    return getComputedStyle(it).overflowY === "auto" && it.scrollHeight > it.clientHeight
  })

  for (let top = 0; scroller && top < scroller.scrollHeight; top += 8) {
    scroller.scrollTop = top
    if (showsWhole(piece)) return true
  }

  return false
}

// The pieces that are cut off, covered, or spill out of what holds them.
function hiddenPieces(selector, mayScroll) {
  // Parts that let a drag through to the canvas can still cover a word.
  const solid = new CSSStyleSheet()
  solid.replaceSync("main * { pointer-events: auto !important }")
  document.adoptedStyleSheets.push(solid)
  const pieces = [...piecesOf(selector)]
  const hidden = pieces.filter(it => !showsWhole(it) && !(mayScroll && showsWhenScrolled(it)))
  document.adoptedStyleSheets.pop()
  return pieces.length === 0 ? ["everything"] : hidden.map(piece => piece.name)
}

// The middle of the button with this name, once it's scrolled into view, or null if it's covered.
function spotOfButton(name) {
  const button = [...document.querySelectorAll("button")].find(it => (it.ariaLabel ?? it.textContent) === name)
  if (!button) return null
  button.scrollIntoView({ block: "center" })
  const box = button.getBoundingClientRect(), spot = [box.x + box.width / 2, box.y + box.height / 2]
  return button.contains(document.elementFromPoint(...spot)) ? spot : null
}

function fontSizes(selector) {
  return [...piecesOf(selector)].filter(piece => piece.shape instanceof Range)
    .map(piece => [piece.name, parseFloat(getComputedStyle(piece.element).fontSize)])
}

// Puts these words in place of those that the matching elements begin with, if there are any.
function reword(selector, words) {
  for (const element of document.querySelectorAll(selector)) {
    const walker = document.createTreeWalker(element, NodeFilter.SHOW_TEXT)
    while (walker.nextNode()?.data.trim() === "");
    walker.currentNode.data = words
  }

  return document.querySelector(selector) !== null
}
