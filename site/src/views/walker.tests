import test_tabs { BoundingBox, css, open_tab }
import ../playing { direct, headline }

with test_tabs

test "the traveler stops beside the cat, and not on its tail" {
  tab = open_tab("/?village=98")
  direct(tab, [1, 4, 0])
  expect headline(tab) == "A fine cat, but not the mountain."
  tail = tab.bounding_box(css("[data-thing=cat] [data-stroke=curl]"))
  middle = BoundingBox {
    x: tail.x + tail.width / 2.0,
    y: tail.y + tail.height / 2.0,
    width: 1,
    height: 1,
  }

  expect not tab.bounding_box(css(".traveler")).overlaps(middle)
}

test "the traveler faces the tortoise in its painting, after passing it on the right" {
  tab = open_tab("/?village=121")
  direct(tab, [3, 1, 2, 4, 0])
  expect headline(tab) == "The tortoise, just like the sketch!"
  expect tab.attribute(css(".traveler > g"), "transform") == "scale(-1 1)"
}
