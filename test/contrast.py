#!/usr/bin/env python3
"""Plays the built site in high-contrast themes, and judges it by the pixels on the screen."""
import time

import chromium

# What a check can use to look at a screenshot, which has two pixels across each of the page's.
EYES = """
const all = selector => [...document.querySelectorAll(selector)]
const middle = box => [box.x + box.width / 2, box.y + box.height / 2]
const colorOf = it => {
  const [x, y] = middle(it.getBoundingClientRect())
  return `rgb(${screen.getImageData(x * 2, y * 2, 1, 1).data.slice(0, 3).join(", ")})`
}
const linear = byte => byte <= 10 ? byte / 3294 : ((byte / 255 + 0.055) / 1.055) ** 2.4

// The contrast ratio across the middle of a box, as the accessibility guidelines define it.
const contrastIn = ({x, y, width, height}) => {
  const {data} = screen.getImageData(x * 2, y * 2 + height / 2, width * 2, height)
  let darkest = 1, lightest = 0
  for (let at = 0; at < data.length; at += 4) {
    const light = 0.2126 * linear(data[at]) + 0.7152 * linear(data[at + 1]) + 0.0722 * linear(data[at + 2])
    darkest = Math.min(darkest, light)
    lightest = Math.max(lightest, light)
  }
  return (lightest + 0.05) / (darkest + 0.05)
}
const textsIn = node =>
  node instanceof Text ? (node.data.trim() ? [node] : []) : [...node.childNodes].flatMap(textsIn)
const linesOf = text => {
  const range = new Range()
  range.selectNode(text)
  return [...range.getClientRects()]
}
const isReadable = text => contrastIn(linesOf(text)[0]) >= 4.5
const litIn = stars => [...stars.children].filter(it => contrastIn(it.getBoundingClientRect()) > 2).length
"""


def look(tab, question):
    time.sleep(1)  # Things fade in.
    png = tab.send("Page.captureScreenshot")["data"]
    return tab.evaluate(f"""(async () => {{
      const picture = await createImageBitmap(new Blob([Uint8Array.from(atob("{png}"), it => it.charCodeAt())]))
      const screen = new OffscreenCanvas(picture.width, picture.height).getContext("2d")
      screen.drawImage(picture, 0, 0)
      {EYES}
      return {question}
    }})().catch(String)""")


def set_theme(tab, theme):
    features = {"forced-colors": "active", "prefers-color-scheme": theme} if theme else {}
    tab.send("Emulation.setEmulatedMedia", features=[{"name": k, "value": v} for k, v in features.items()])


def soak_from(tab, low):
    tab.open_ripe_game()
    for mark in [low, 99.9]:
        tab.tap("mouse", tab.mark(1, mark))
    tab.click(".cutting")


def checks(tab):
    tab.send("Emulation.setDeviceMetricsOverride", width=1000, height=1100, deviceScaleFactor=2, mobile=False)
    verdict = "all('[aria-label=%s] .match').map(it => [it.children[0].innerText, litIn(it.children[1])])"
    soak_from(tab, 49)
    [green, *_] = look(tab, "all('.yours').map(colorOf)")
    for theme in ["dark", "light"]:
        set_theme(tab, theme)
        soak_from(tab, 49)
        seen = look(tab, f"[{verdict % 'Raspberry'}, all('.yours').map(colorOf), isReadable(textsIn(all('.name')[0])[0])]")
        yield f"Raspberry's match and stars in a {theme} theme", seen[0], [["11%", 0]]
        yield f"the orders' discs in a {theme} theme", seen[1], [green] * 3
        yield f"whether Lamp black can be read in a {theme} theme", seen[2], True
        soak_from(tab, 69)
        seen = look(tab, verdict % "Kingfisher")
        yield f"Kingfisher's match and stars in a {theme} theme", seen, [["100%", 3]]


chromium.run(checks)
