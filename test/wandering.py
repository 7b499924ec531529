#!/usr/bin/env python3
"""Wanders among a few puzzles in one tab, by every means that a browser has, and plays as it goes.

However it comes to a puzzle, that has to show its latest painting, or else just what it showed
after its last change. Getting there mustn't change what's saved.
"""
import random

from visitor import expect, open_tab

PUZZLES = ["village=3", "village=3&travelers=2"]
CHANGES = ("Mime", "Take back", "Hint", "One fewer", "Send", "Paint it again")
FRESH = {"row": [], "crossed out": [], "tries": 0, "is painted": False}


def sheet(tab):
    is_painted = bool(tab.each(".inscription"))
    return {
        "row": tab.row(),
        "crossed out": [] if is_painted else tab.crossed_out(),
        "tries": len(tab.each(".old-walk")),
        "is painted": is_painted,
    }


def saved(tab):
    entries = tab.ask("Object.entries(localStorage)")
    return {key: text for key, text in entries if not key.startswith("stet:")}


def play(tab, dice):
    ready = ".game button:is(.tile, .actions *):not([aria-disabled=true], .gone)"
    labels = tab.each(ready, "it.ariaLabel ?? it.textContent")
    wanted = [it for it in labels if it.startswith(CHANGES)]

    # Hints and walks come up more often, so that some games get as far as a painting.
    label = dice.choice(wanted + [it for it in wanted if it.startswith(("Hint", "Send"))] * 3)
    tab.send() if label == "Send them off" else tab.press(label)


def travel(tab, dice):
    at, entries = tab.ask("[navigation.currentEntry.index, navigation.entries().length]")
    steps = [it for it in (-3, -2, -1, 1, 2, 3) if 0 <= at + it < entries]
    match dice.choice(["type", "type", "switch", "reload", *steps]):
        case "type":
            tab.visit(dice.choice(PUZZLES))
        case "switch":
            tab.press(*tab.each(".party [aria-pressed=false]", "it.ariaLabel"))
        case "reload":
            tab.reload()
        case step:
            tab.go(step)


def wander(tab, dice):
    """Returns how often it came to a cached page whose puzzle had been changed since."""
    kept, outdated = dict.fromkeys(PUZZLES, FRESH), 0
    tab.visit(PUZZLES[0])
    for _ in range(25):
        puzzle = tab.ask("location.search")[1:]
        if dice.random() < 0.7:
            play(tab, dice)
            if sheet(tab)["is painted"] or not kept[puzzle]["is painted"]:
                kept[puzzle] = sheet(tab)

        before = saved(tab)
        tab.ask(f"window.left = {[puzzle, str(kept[puzzle])]}")
        travel(tab, dice)
        puzzle = tab.ask("location.search")[1:]
        expect(sheet(tab), kept[puzzle])
        expect(saved(tab), before)
        left = tab.ask("window.left")
        outdated += bool(left) and left[0] == puzzle and left[1] != str(kept[puzzle])
    return outdated


outdated = 0
for seed in (0, 2):
    with open_tab() as tab:
        outdated += wander(tab, random.Random(seed))
assert outdated, "no cached page was out of date, so this shows nothing"
