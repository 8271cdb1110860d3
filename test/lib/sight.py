"""Scripts for the page, which run it a frame at a time and say what is out of sight."""

# These are on both sides of each size at which the styles change.
WINDOWS = [
    (320, 568), (568, 320), (320, 701), (390, 844), (844, 390), (460, 700), (461, 701), (568, 521), (568, 568),
    (700, 520), (701, 320), (701, 521), (701, 701), (800, 600), (801, 320), (801, 521), (801, 701), (801, 1024),
    (1280, 800),
]

# The page only gets a frame from `play`, so that every run is the same.
FRAMES = """
const waiting = new Map()
let requests = 0, now = 0
window.requestAnimationFrame = callback => (waiting.set(++requests, callback), requests)
window.cancelAnimationFrame = request => waiting.delete(request)
window.play = async (seconds, rate = 50, after_each = () => []) => {
  const found = []
  for (let frame = 0; frame < Math.round(seconds * rate); frame++) {
    const due = [...waiting.values()]
    waiting.clear()
    now += 1000 / rate
    for (const callback of due) callback(now)
    await scheduler.postTask(() => {})
    found.push(...after_each())
  }
  return found
}
"""

# `faults()` lists whatever should be in sight during a game, and isn't.
FAULTS = """
const all = selector =>
  [...document.querySelectorAll(selector)].filter(it => it.checkVisibility({ visibilityProperty: true }))
const name = it => it.id || it.getAttribute("class") || it.tagName
const box = it => it.getBoundingClientRect()
const overlap = (a, b) => a.left < b.right && b.left < a.right && a.top < b.bottom && b.top < a.bottom
const inside = (a, b) => b.left <= a.left && a.right <= b.right && b.top <= a.top && a.bottom <= b.bottom

// Words can spill out of their element's own box.
function extent(it) {
  if (it instanceof SVGElement) return box(it)
  const words = new Range()
  words.selectNodeContents(it)
  return box(words)
}

window.faults = () => {
  const found = [], panels = all(".panel, .pad, .insert"), [gauges] = all(".gauges")
  const readings = all(".readings > span, #worst, #gauge, #lengths")
  for (const it of [...readings, ...all("#hero, .target, .loop polyline:not([points=''])")]) {
    if (!inside(extent(it), new DOMRect(0, 0, innerWidth, innerHeight))) found.push(`${name(it)} is cut off`)
    for (const other of [...panels, ...readings]) {
      if (!other.contains(it) && overlap(extent(it), box(other))) found.push(`${name(other)} covers ${name(it)}`)
    }
  }
  for (const it of readings) if (!inside(extent(it), box(gauges))) found.push(`${name(it)} spills out`)
  return found
}
"""
