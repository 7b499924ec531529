import test_tabs { BrowserTab, css, open_tab, wait }
import ../playing {
  attributes, distance_to, headline, press_cards, start_walk, walk_cards, walk_keys,
}

with test_tabs

fn circle(tab: BrowserTab) -> List<Text> {
  ["cx", "cy", "r"].filter_map(name => tab.attribute(css(".reach"), name))
}

test "a lost traveler's last choice is drawn, and the diary shows any other" {
  tab = open_tab("/")
  walk_cards(tab, [3, 0])
  expect circle(tab) == ["540", "255", "460"]
  expect tab.texts(css(".labels text")) == ["hidden", "31 paces"]
  expect tab.attribute(css(".labels .hidden"), "x") == "700"

  tab.click(css(".diary li:first-child button"))
  expect circle(tab) == ["130", "580", "523"]
  expect tab.texts(css(".labels text")) == ["35 paces"]

  tab.click("Start over")
  expect tab.count(css(".survey")) == 0
}

test "pointing at a line of the story shows its diagram, until the pointer leaves" {
  tab = open_tab("/?village=1")
  walk_keys(tab, "la")
  expect tab.texts(css(".labels text")) == ["hidden", "31 paces"]
  tab.hover(css(".diary li:first-child button"))
  expect tab.texts(css(".labels text")) == ["35 paces"]
  tab.hover(css("h1"))
  expect tab.count(css(".survey, .labels")) == 0
}

test "after a wrong turn for two, the diagram is the traveler's, unless only the friend is wrong" {
  set_time_limit(120s)
  cases: List<(Int, Text, Text, List<Text>)> = [
    (1, "l", "Friend: They look all round, and shrug.", ["hidden"]),
    (12, "a", "Traveler: They compare hats with a mushroom.", ["12 paces", "49 paces"]),
  ]
  (village, keys, line, labels) = each(cases)
  tab = open_tab("/?village={village}&travelers=2")
  walk_keys(tab, keys)
  expect tab.texts(css(".studied .what")) == [line] and tab.texts(css(".labels text")) == labels
}

test "a choice's diagram shades what each grove hides, and points at each match" {
  tab = open_tab("/")
  walk_cards(tab, [3, 0])

  // These arcs join the points where lines from the pine, at (540, 255), graze each grove.
  shadows = attributes(tab, ".shadows path", "d")
  expect shadows.size == 2
  expect shadows[0].contains("L 143.5 330.7 A 72 72 0 1 1 141.8 189.0 L")
  expect shadows[1].contains("L 660.3 357.9 A 62 62 0 1 1 558.4 412.2 L")

  // Each line stops 42 short of the pine, and of the cat at (390, 690) or the bridge at (700, 565).
  expect tab.attribute(css(".sight-line.picked path"), "d") == "M 526.3 294.7 L 403.7 650.3"
  expect tab.attribute(css(".sight-line.hidden path"), "d") == "M 559.3 292.3 L 680.7 527.7"
}

test "the stroke in the air lands on its twin" {
  tab = open_tab("/")
  press_cards(tab, [2])
  start_walk(tab)
  wait(3300ms)

  // The kettle is at (330, 400), and its smoke is 20 to the right of that and 32 above.
  expect tab.attribute(css(".air > g"), "transform") == "translate(350.0 368.0) scale(0.8)"
  expect tab.attribute(css("[data-thing=kettle] > g"), "transform")
    == "translate(20 -32) scale(0.8)"
  expect tab.attribute(css(".air .stroke"), "d")
    == tab.attribute(css("[data-thing=kettle] .stroke"), "d")
}

test "a pointer that's left on the diary doesn't hide the choice that's being made" {
  tab = open_tab("/")
  press_cards(tab, [2, 3])
  start_walk(tab)
  wait(5s)
  tab.click(css(".diary button"))
  wait(2800ms)
  expect circle(tab) == ["330", "400", "255"]
}

test "a gesture that matches nothing in sight gets a shrug, and a reason" {
  tab = open_tab("/?village=8")
  walk_cards(tab, [4])
  expect headline(tab) == "They're no nearer to the cat."
  expect distance_to(tab, 130, 434) == 0.0 and tab.count(css(".puzzled")) == 1
  expect tab.has_text(css(".why"), "There was no peak in sight. Trees hid the ")
  expect tab.count(css(".sight-line.hidden")) == tab.count(css(".sight-line"))
}

test "a label steps aside for a traveler, and is drawn over everything" {
  set_time_limit(120s)
  (width, height) = each((390, 664), (360, 640), (1280, 800))
  tab = open_tab("/?village=30&travelers=2")
  tab.resize(width, height)
  walk_keys(tab, "a")
  expect tab.texts(css(".labels text")) == ["18 paces", "43 paces", "52 paces"]
  expect tab.count(css(".wet-prints ~ .traveler ~ .air ~ .labels:last-child")) == 1
  label = tab.bounding_box(css(".labels .picked"))
  figures = tab.bounding_boxes(css(".traveler"))
  expect figures.size == 2 and not figures.any(it => it.overlaps(label))
}

test "one who walks alone has labels on the way, and two have none" {
  travelers = each(1, 2)
  tab = open_tab("/?village=30&travelers={travelers}")
  press_cards(tab, [0])
  start_walk(tab)
  wait(2s)
  expect tab.count(css(".reach")) == travelers
  expect tab.count(css(".labels:last-child text")) == if travelers == 1 { 3 } else { 0 }
}
