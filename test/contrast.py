#!/usr/bin/env python3
"""Plays the built site in high-contrast themes, and judges it by the pixels on the screen."""
import chromium

# What a check can use to look at a screenshot, which has two pixels across each of the page's.
EYES = """
const all = selector => [...document.querySelectorAll(selector)]
const middle = box => [box.x + box.width / 2, box.y + box.height / 2]
const colorOf = it => {
  const [x, y] = middle(it.getBoundingClientRect())
  return `rgb(${screen.getImageData(x * 2, y * 2, 1, 1).data.slice(0, 3).join(", ")})`
}
const linear = byte => byte <= 10 ? byte / 3294 : ((byte / 255 + 0.055) / 1.055) ** 2.4

// The contrast ratio across the middle of a box, as the accessibility guidelines define it.
const contrastIn = ({x, y, width, height}) => {
  const {data} = screen.getImageData(x * 2, y * 2 + height / 2, width * 2, height)
  let darkest = 1, lightest = 0
  for (let at = 0; at < data.length; at += 4) {
    const [red, green, blue] = [0, 1, 2].map(channel => linear(data[at + channel]))
    const light = 0.2126 * red + 0.7152 * green + 0.0722 * blue
    darkest = Math.min(darkest, light)
    lightest = Math.max(lightest, light)
  }
  return (lightest + 0.05) / (darkest + 0.05)
}
const textsIn = node =>
  node instanceof Text ? (node.data.trim() ? [node] : []) : [...node.childNodes].flatMap(textsIn)
const linesOf = text => {
  const range = new Range()
  range.selectNode(text)
  return [...range.getClientRects()]
}
const isReadable = text => contrastIn(linesOf(text)[0]) >= 4.5
const litIn = stars =>
  [...stars.children].filter(it => contrastIn(it.getBoundingClientRect()) > 2).length
const verdictOf = order => {
  const [match, stars] = all(`[aria-label=${order}] .match > *`)
  return [match.innerText, litIn(stars)]
}

// Everything on the screen that misleads or can't be made out.
const flaws = () => {
  const shows = (it, box = it.getBoundingClientRect()) =>
    box.width > 1 && !it.closest(".sr-only") && it.checkVisibility()
      && (it.closest("button") ?? it).contains(document.elementFromPoint(...middle(box)))
  const words = textsIn(document.body).filter(text =>
    !text.parentElement.closest(".stars, .wet-side:has(.loupe) .coach")
      && linesOf(text).length && shows(text.parentElement, linesOf(text)[0]))
  const dyes = all("[style*=background-color]").filter(it => shows(it) || it.closest(".loupe"))
  return [
    ...words.length ? [] : ["no words at all"],
    ...words.filter(text => !isReadable(text)).map(text => `"${text.data}" can't be read`),
    ...dyes.filter(it => colorOf(it) != it.style.backgroundColor)
      .map(it => `a color is lost in "${it.parentElement.className}"`),
    ...all(".stars").filter(it => shows(it) && litIn(it) != parseInt(it.ariaLabel))
      .map(it => `${it.ariaLabel} look like ${litIn(it)}`),
    ...all(".cut-line").map(it => it.getBoundingClientRect())
      .filter(({x, y, height}) => contrastIn({x: x + 3, y, width: 6, height}) < 4.5)
      .map(_ => "a cut's line can't be seen"),
  ]
}
"""


def look(tab, question):
    tab.next_frame()
    png = tab.send("Page.captureScreenshot")["data"]
    return tab.evaluate(f"""(async () => {{
      const bytes = Uint8Array.from(atob("{png}"), it => it.charCodeAt())
      const picture = await createImageBitmap(new Blob([bytes]))
      const screen = new OffscreenCanvas(picture.width, picture.height).getContext("2d")
      screen.drawImage(picture, 0, 0)
      {EYES}
      return {question}
    }})().catch(error => [String(error)])""")


def set_theme(tab, theme):
    """With no motion, nothing is caught as it fades in."""
    features = {"prefers-reduced-motion": "reduce"}
    if theme:
        features |= {"forced-colors": "active", "prefers-color-scheme": theme}
    listed = [{"name": name, "value": value} for name, value in features.items()]
    tab.send("Emulation.setEmulatedMedia", features=listed)


def soak_from(tab, low):
    tab.open_ripe_game()
    for mark in [low, 99.9]:
        tab.tap("mouse", tab.mark(1, mark))
    tab.click(".cutting")


def scenes(tab):
    """Goes through each screen and each state of a control, and yields its name."""
    tab.open_game(chromium.golden_save("earlier-save"))
    tab.click("[aria-label='Bottle B']")
    yield "the workshop"
    tab.click(".part")
    yield "a bottle as the ink"
    for mark in [2, 4]:
        tab.tap("mouse", tab.mark(1, mark))
    yield "a notice"
    tab.tap("mouse", tab.mark(1, 60))
    tab.hover("mouse", tab.mark(1, 80))
    yield "the loupe"
    tab.hover("mouse", (0, 0))
    for name, button in [
        ("the swatches", ".book-button"),
        ("the ledger", "[role=tab]:last-of-type"),
        ("the help", "[aria-label='How to play']"),
        ("starting over", ".races + button"),
    ]:
        tab.click(button)
        yield name


def checks(tab):
    size = {"width": 1000, "height": 1100, "deviceScaleFactor": 2}
    tab.send("Emulation.setDeviceMetricsOverride", mobile=False, **size)
    set_theme(tab, None)
    soak_from(tab, 49)
    [green, *_] = look(tab, "all('.yours').map(colorOf)")
    for theme in ["dark", "light"]:
        set_theme(tab, theme)
        soak_from(tab, 49)
        seen = look(tab, """[
          verdictOf("Raspberry"), all(".yours").map(colorOf), isReadable(textsIn(all(".name")[0])[0])
        ]""")
        yield f"Raspberry's match and stars in a {theme} theme", seen[0], ["11%", 0]
        yield f"the orders' discs in a {theme} theme", seen[1], [green] * 3
        yield f"whether Lamp black can be read in a {theme} theme", seen[2], True
        soak_from(tab, 69)
        seen = look(tab, "verdictOf('Kingfisher')")
        yield f"Kingfisher's match and stars in a {theme} theme", seen, ["100%", 3]
        for scene in scenes(tab):
            yield f"{scene} in a {theme} theme", sorted(set(look(tab, "flaws()"))), []


chromium.run(checks)
