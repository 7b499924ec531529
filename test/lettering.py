#!/usr/bin/env python3
"""Checks that the page can be played in an upright window when the browser's font is large."""
import sys

from visitor import open_tab

# The words that lie over a button which isn't theirs.
COVERS = """(() => {
  const root = document.querySelector("dialog") ?? document.querySelector(".game"), faults = []
  const buttons = [...root.querySelectorAll("button")]
    .filter(it => it.checkVisibility({ visibilityProperty: true }))
  const walker = document.createTreeWalker(root, NodeFilter.SHOW_TEXT), range = new Range()
  while (walker.nextNode()) {
    const words = walker.currentNode, holder = words.parentElement

    // What's only for a screen reader is cut down to a pixel.
    const isCut = it => it && (it.getBoundingClientRect().width == 1 || isCut(it.parentElement))
    if (isCut(holder) || !holder.checkVisibility({ visibilityProperty: true })) continue
    range.selectNode(words)
    for (const line of range.getClientRects()) for (const button of buttons) {
      const box = button.getBoundingClientRect()

      // A line's box has a little room above its letters and below them.
      const spare = line.height / 8
      const overlaps = line.left < box.right - 1 && box.left < line.right - 1
        && line.top + spare < box.bottom && box.top < line.bottom - spare
      if (overlaps && !button.contains(words)) {
        faults.push(`"${words.data}" lies over "${button.ariaLabel ?? button.textContent}"`)
      }
    }
  }
  return faults
})()"""


def set_up(tab, width, height, font_size, is_touched):
    tab.call("Emulation.setTouchEmulationEnabled", enabled=is_touched)

    # A phone's scroll bar takes no room.
    tab.call("Emulation.setScrollbarsHidden", hidden=is_touched)
    tab.call("Page.setFontSizes", fontSizes={"standard": font_size})
    tab.resize(width, height)
    assert tab.ask("getComputedStyle(document.documentElement).fontSize") == f"{font_size}px"


def faults_in_sight(tab):
    tab.ask("scrollTo(0, 0)")
    yield from tab.ask(COVERS)
    for name, excess in tab.each("html, dialog", "[it.tagName, it.scrollWidth - it.clientWidth]"):
        if excess > 0:
            yield f"the {name} is {excess} too wide"


def touch(tab, selector):
    x, y = tab.ask(f"""(() => {{
      const button = document.querySelector({selector!r})
      button.scrollIntoView({{ block: "nearest" }})
      const box = button.getBoundingClientRect()
      return [box.x + box.width / 2, box.y + box.height / 2]
    }})()""")
    tab.call("Input.dispatchTouchEvent", type="touchStart", touchPoints=[{"x": x, "y": y}])
    tab.call("Input.dispatchTouchEvent", type="touchEnd", touchPoints=[])
    tab.settle()


def faults_on_a_phone(tab):
    set_up(tab, 390, 664, 24, True)
    tab.visit("village=12")
    yield from faults_in_sight(tab)
    if (width := tab.each(".scene", "it.offsetWidth")[0]) < 240:
        yield f"the village is {width} wide"
    for card, stroke in enumerate(["arch", "ripple", "ripple", "line", "line", "ring"], 1):
        touch(tab, f".hand button:nth-child({card})")
        if tab.each(".slots .stroke", "it.dataset.stroke") == [stroke]:
            tab.press(*tab.each(".slots .tile", "it.ariaLabel"))
        else:
            yield f"a touch on card {card} doesn't add it"

    tab.visit("village=12&travelers=2")
    tab.send("arch")
    assert tab.each(".headline") == [
        "Neither is right. The traveler is at the mushroom, and the friend at the parasol."
    ]
    for font_size in (20, 24):
        set_up(tab, 360, 640, font_size, True)
        yield from faults_in_sight(tab)


with open_tab() as tab:
    sys.exit("\n".join(faults_on_a_phone(tab)) or None)
