#!/usr/bin/env python3
"""Checks what Back and Forward show, in a browser that keeps the pages that were left."""
from visitor import expect, open_tab

WAY_ACROSS_12 = ["tall line", "tall line", "arch", "ripple", "ripple"]


def come_round(tab, first, second, arrow):
    """Reaches the first puzzle again from a second page, with the first page left in the cache."""
    tab.visit(first)
    tab.ask("window.isFirstPage = true")
    tab.visit(second)
    tab.press(arrow)


def go_back_twice(tab):
    tab.go(-1)
    tab.go(-1)
    assert tab.ask("window.isFirstPage"), "the browser didn't keep the page, so this shows nothing"


with open_tab() as tab:
    come_round(tab, "village=12", "village=13", "Previous village")
    tab.send("arch")
    for label in ["One fewer", "Hint", "Hint"]:
        tab.press(label)
    go_back_twice(tab)
    expect((tab.row(), tab.crossed_out()), (["line", "line"], ["ring"]))
    expect(tab.each(".actions button"), ["Send them off", "Hint"])
    tab.press("Mime the ripple")
    tab.reload()
    expect((tab.row(), tab.crossed_out()), (["line", "line", "ripple"], ["ring"]))
    tab.press("Hint")
    expect(tab.row(), ["line", "line", "arch"])

with open_tab() as tab:
    come_round(tab, "village=12", "village=13", "Previous village")
    tab.send(*WAY_ACROSS_12)
    go_back_twice(tab)
    expect(tab.each(".headline"), ["The stream, just like the sketch!"])
    expect(len(tab.each(".road")), 5)

with open_tab() as tab:
    come_round(tab, "village=31&travelers=2", "village=30&travelers=2", "Next village")
    tab.send("arch")
    tab.press("Hint")
    go_back_twice(tab)
    expect((tab.each(".place"), tab.row()), (["Village 31"], ["line"]))
    expect(tab.each(".actions button"), ["Send them off", "Hint", "One fewer"])

# The first page's album holds a painting that the browser refused, and a later page saves another.
with open_tab() as tab:
    tab.visit("village=1")
    tab.refuse_saves()
    tab.send("arch", "arch")
    tab.allow_saves()
    for _ in range(2):
        tab.press("Next village")
    tab.visit("village=2")
    tab.press("Next village")
    tab.send("tall line", "arch", "arch")
    tab.go(-1)
    tab.go(-1)
    tab.wait_for("document.querySelector('.inscription')")
    expect(tab.each(".place, .headline"), ["Village 3", "The bridge, just like the sketch!"])
