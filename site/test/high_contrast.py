#!/usr/bin/env -S python3 -B
"""In a high-contrast theme, all the text can be read, and what's picked or marked still looks it.

A page test can't turn on forced colors.
"""
import json
import sys

from chromium import open_tab

LEAST_CONTRAST = 4.5

# Each piece of text that isn't disabled, and its contrast with the commonest color behind it.
CONTRASTS = """async picture => {
  const bytes = Uint8Array.from(atob(picture), it => it.charCodeAt(0))
  const bitmap = await createImageBitmap(new Blob([bytes]))
  const pen = new OffscreenCanvas(bitmap.width, bitmap.height).getContext("2d", { willReadFrequently: true })
  pen.drawImage(bitmap, 0, 0)
  const linear = it => it <= 10 ? it / 3294 : ((it / 255 + 0.055) / 1.055) ** 2.4
  const light = ([r, g, b]) => 0.2126 * linear(r) + 0.7152 * linear(g) + 0.0722 * linear(b) + 0.05
  const found = [], texts = document.createTreeWalker(document.body, NodeFilter.SHOW_TEXT)
  for (let text; text = texts.nextNode();) {
    const range = new Range()
    range.selectNode(text)
    const box = range.getClientRects()[0]
    if (!box || !text.data.trim() || text.parentElement.closest(":disabled")) continue
    const pixels = pen.getImageData(box.x, box.y, box.width, box.height).data, counts = new Map()
    for (let at = 0; at < pixels.length; at += 4) {
      const color = pixels.slice(at, at + 3).join()
      counts.set(color, (counts.get(color) ?? 0) + 1)
    }
    const behind = [...counts].sort((a, b) => b[1] - a[1])[0][0]
    const ink = new OffscreenCanvas(1, 1).getContext("2d")
    for (const color of [`rgb(${behind})`, getComputedStyle(text.parentElement).color]) {
      ink.fillStyle = color
      ink.fillRect(0, 0, 1, 1)
    }
    const ratio = light(ink.getImageData(0, 0, 1, 1).data) / light(behind.split(",").map(Number))
    found.push([text.data.trim(), Math.max(ratio, 1 / ratio)])
  }
  return found
}"""

# Whether each element is filled with the theme's color for picked things, or outlined in it.
HIGHLIGHTS = """selector => {
  const probe = document.body.appendChild(document.createElement("i"))
  probe.style.color = "Highlight"
  const highlight = getComputedStyle(probe).color
  probe.remove()
  return [...document.querySelectorAll(selector)].map(it => getComputedStyle(it)).map(style =>
    style.backgroundColor == highlight || (style.outlineStyle != "none" && style.outlineColor == highlight))
}"""

PICKED = "[aria-pressed=true], [aria-current], .marked"
faults = []


def check(tab, when):
    for scheme in ["light", "dark"]:
        features = {"forced-colors": "active", "prefers-color-scheme": scheme, "prefers-reduced-motion": "reduce"}
        tab.call("Emulation.setEmulatedMedia", features=[{"name": k, "value": v} for k, v in features.items()])
        tab.settle()
        tab.run("document.getAnimations().forEach(it => it.finish())")
        picture = tab.call("Page.captureScreenshot")["data"]
        contrasts = tab.run(f"({CONTRASTS})('{picture}')")
        assert contrasts, f"there's nothing to read {when}"
        faults.extend(
            f"{text} has a contrast of {contrast:.1f} in the {scheme} theme, {when}"
            for text, contrast in contrasts if contrast < LEAST_CONTRAST
        )
        if not all(tab.run(f"({HIGHLIGHTS})({json.dumps(PICKED)})")):
            faults.append(f"something doesn't look picked in the {scheme} theme, {when}")
        if any(tab.run(f"({HIGHLIGHTS})('.line[aria-pressed=false]:not(:focus)')")):
            faults.append(f"a line looks picked that isn't, in the {scheme} theme, {when}")


def click(tab, selector):
    """Clicks the first match, and leaves the pointer over it."""
    box = tab.run(f"document.querySelector({json.dumps(selector)}).getBoundingClientRect().toJSON()")
    at = {"x": box["x"] + box["width"] / 2, "y": box["y"] + box["height"] / 2}
    for kind in ["mousePressed", "mouseReleased"]:
        tab.call("Input.dispatchMouseEvent", type=kind, button="left", clickCount=1, **at)
    tab.settle()


with open_tab() as tab:
    # The window is tall enough that nothing has to be scrolled to.
    tab.call("Emulation.setDeviceMetricsOverride", width=1000, height=1600, deviceScaleFactor=1, mobile=False)
    tab.visit("/panel/20")
    for _ in range(41):
        tab.key("h", "h")
    picked = tab.run("[...document.querySelectorAll('.equations [aria-pressed=true]')].map(it => it.textContent)")
    assert picked == ["2x + 6y − 3z = 72", "5x + y − 3z = 0"], picked
    check(tab, "when a hint marks two lines")
    tab.key("h", "h")
    for selector in [".own-line .line", ".seam-line .line", ".seams-list .line"]:
        click(tab, selector)
        check(tab, f"after a click on {selector}")

    # Each way that a leaf can look, while its entry is being typed and once it's handed in.
    tab.visit("/panel/1")
    entries = [(0, "x", "lettered"), (8, "9", "pencil"), (4, "14", "pencil"), (5, "4", "doubtful"),
               (1, "16", "clashing"), (1, "15", "settled")]
    for leaf, entry, look in entries:
        click(tab, f"#leaf-{leaf}")
        for key in entry:
            tab.key(key, key)
        check(tab, f"as {entry} is typed")
        tab.key("Enter", "\r")
        assert tab.run(f"document.querySelector('#leaf-{leaf}').matches('.{look}')"), look
        check(tab, f"with a {look} leaf picked")

    click(tab, "nav a")
    check(tab, "in the pattern book")

if faults:
    sys.exit("\n".join([*faults, f"{len(faults)} things can't be made out."]))
