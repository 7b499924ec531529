#!/usr/bin/env python3
"""Checks that the page can be played in an upright window when the browser's font is large."""
import random
import sys

from visitor import open_tab

# The words that lie over a button which isn't theirs.
COVERS = """(() => {
  const root = document.querySelector("dialog") ?? document.querySelector(".game"), faults = []
  const buttons = [...root.querySelectorAll("button")]
    .filter(it => it.checkVisibility({ visibilityProperty: true }))
  const walker = document.createTreeWalker(root, NodeFilter.SHOW_TEXT), range = new Range()
  while (walker.nextNode()) {
    const words = walker.currentNode, holder = words.parentElement

    // What's only for a screen reader is cut down to a pixel.
    const isCut = it => it && (it.getBoundingClientRect().width == 1 || isCut(it.parentElement))
    if (isCut(holder) || !holder.checkVisibility({ visibilityProperty: true })) continue
    range.selectNode(words)
    for (const line of range.getClientRects()) for (const button of buttons) {
      const box = button.getBoundingClientRect()

      // A line's box has a little room above its letters and below them.
      const spare = line.height / 8
      const overlaps = line.left < box.right - 1 && box.left < line.right - 1
        && line.top + spare < box.bottom && box.top < line.bottom - spare
      if (overlaps && !button.contains(words)) {
        faults.push(`"${words.data}" lies over "${button.ariaLabel ?? button.textContent}"`)
      }
    }
  }
  return faults
})()"""

# The buttons that can't be scrolled wholly into the window, or are under something when they are.
OUT_OF_REACH = """[...(document.querySelector("dialog") ?? document).querySelectorAll("button")]
  .filter(button => {
    if (button.closest(".locked") || !button.checkVisibility({ visibilityProperty: true })) return
    button.scrollIntoView({ block: "start", behavior: "instant" })
    const box = button.getBoundingClientRect(), page = document.documentElement
    const top = document.elementFromPoint(box.x + box.width / 2, box.y + box.height / 2)
    return box.left < 0 || box.right > page.clientWidth || box.bottom > page.clientHeight + 1
      || !(button.disabled || button.contains(top))
  })
  .map(it => `"${it.ariaLabel ?? it.textContent}" is out of reach`)"""

FONT_SIZES = range(16, 25)

# These are on both sides of the sizes where the layout changes, for one font or another.
WINDOWS = [
    (360, 900), (390, 664), (412, 915), (430, 720), (455, 800), (540, 960), (600, 640), (601, 640),
    (768, 1024),
]


def set_up(tab, width, height, font_size, is_touched):
    tab.call("Emulation.setTouchEmulationEnabled", enabled=is_touched)
    tab.call("Page.setFontSizes", fontSizes={"standard": font_size})
    tab.resize(width, height)
    tab.finish_animations()
    assert tab.ask("getComputedStyle(document.documentElement).fontSize") == f"{font_size}px"


def faults_in_sight(tab):
    tab.ask("scrollTo(0, 0)")
    yield from tab.ask(COVERS)
    for name, excess in tab.each("html, dialog", "[it.tagName, it.scrollWidth - it.clientWidth]"):
        if excess > 0:
            yield f"the {name} is {excess} too wide"


def touch(tab, selector):
    x, y = tab.ask(f"""(() => {{
      const button = document.querySelector({selector!r})
      button.scrollIntoView({{ block: "nearest" }})
      const box = button.getBoundingClientRect()
      return [box.x + box.width / 2, box.y + box.height / 2]
    }})()""")
    tab.call("Input.dispatchTouchEvent", type="touchStart", touchPoints=[{"x": x, "y": y}])
    tab.call("Input.dispatchTouchEvent", type="touchEnd", touchPoints=[])
    tab.settle()


def faults_in_sizes(tab):
    """At 390 by 664, the village stays large while the words grow with the font."""
    sizes = []
    for font_size in FONT_SIZES:
        set_up(tab, 390, 664, font_size, True)
        sizes.append(tab.each(".headline, .detail", "parseFloat(getComputedStyle(it).fontSize)"))
        if (width := tab.each(".scene", "it.offsetWidth")[0]) < 240:
            yield f"with a font of {font_size}, the village is {width} wide"
    if not all(large >= small * 1.45 for small, large in zip(sizes[0], sizes[-1])):
        yield f"the words grow only from {sizes[0]} to {sizes[-1]}"


def faults_on_a_phone(tab):
    # A phone's scroll bar takes no room.
    tab.call("Emulation.setScrollbarsHidden", hidden=True)
    set_up(tab, 390, 664, 24, True)
    tab.visit("village=12")
    yield from faults_in_sight(tab)
    yield from faults_in_sizes(tab)
    for card, stroke in enumerate(["arch", "ripple", "ripple", "line", "line", "ring"], 1):
        touch(tab, f".hand button:nth-child({card})")
        if tab.row() == [stroke]:
            tab.press(*tab.each(".slots .tile", "it.ariaLabel"))
        else:
            yield f"a touch on card {card} doesn't add it"

    tab.visit("village=12&travelers=2")
    tab.send("arch")
    assert tab.each(".headline") == [
        "Neither is right. The traveler is at the mushroom, and the friend at the parasol."
    ]
    yield from faults_in_sizes(tab)
    for font_size in (20, 24):
        set_up(tab, 360, 640, font_size, True)
        yield from faults_in_sight(tab)


def faults_in_windows(tab, dice):
    """Each font is tried in the smallest window, and in three that are drawn."""
    for font_size in FONT_SIZES:
        for width, height in [(360, 640), *dice.sample(WINDOWS, 3)]:
            is_touched = dice.random() < 0.5
            set_up(tab, width, height, font_size, is_touched)
            for fault in [*faults_in_sight(tab), *tab.ask(OUT_OF_REACH)]:
                yield f"at {width} by {height}, font {font_size}, touch {is_touched}: {fault}"


def faults_at_each_stage(tab, dice):
    """These have the longest headlines, lines and rows."""
    tab.visit("village=500")
    tab.send("curl", "arch", "tall line", "curl", "ripple")
    yield from faults_in_windows(tab, dice)
    tab.press("Hint")
    yield from faults_in_windows(tab, dice)
    tab.visit("village=139&travelers=2")
    tab.refuse_saves()
    tab.send("arch", "ring", "tall line", "curl", "ring")
    yield from faults_in_windows(tab, dice)
    tab.visit("village=3")
    tab.send("tall line", "arch", "arch")
    for dialog in ["How to play", "Album"]:
        tab.press(dialog)
        yield from faults_in_windows(tab, dice)
        tab.press("Close")


with open_tab() as tab:
    faults = [*faults_on_a_phone(tab)]
with open_tab() as tab:
    faults += faults_at_each_stage(tab, random.Random(0))
sys.exit("\n".join(dict.fromkeys(faults)) or None)
