import test_tabs { BrowserTab, css, open_tab }
import ../art/strokes
import ../playing { attributes, direct }
import ../rules/seeding { puzzle_for }

with test_tabs

fn is_cat_ginger(tab: BrowserTab) -> Bool {
  tab.count(css("[data-thing=cat] [fill='#d69a3c']")) > 0
}

test "a wrong turn leaves faint footprints, and colors what was visited" {
  tab = open_tab("/")
  expect not is_cat_ginger(tab)
  direct(tab, [0])
  tab.click("Start over")
  expect is_cat_ginger(tab) and tab.count(css(".old-walk")) == 1
  expect tab.count(css(".road")) == 0 and tab.count(css(".inscription")) == 0
}

test "arriving finishes the painting, and names the way that was taken" {
  tab = open_tab("/?village=12")
  direct(tab, [3, 4, 0, 1, 2])
  expect tab.texts(css(".inscription text"))
    == ["To the stream", "by way of the heron, pine, parasol and snake", "12"]
  expect tab.count(css(".road")) == 5 and tab.count(css(".traveler")) == 1
  expect tab.count(css(".landmark[opacity]")) == 7
}

test "every thing is drawn with just the strokes that mime it, over the rest of its drawing" {
  set_time_limit(120s)
  var seen = Set<Thing>()
  for number in 1..=20 {
    puzzle = puzzle_for(number)
    if puzzle.village.landmarks.all(it => seen.has(it.thing)) { continue }
    tab = open_tab("/?village={number}")
    expect attributes(tab, ".hand button", "d", inside: ".stroke")
      == puzzle.hand.map(strokes.outline)
    for landmark in puzzle.village.landmarks {
      if not seen.add(landmark.thing) { continue }
      drawing = "[data-thing={landmark.thing.name}]"
      mimes = things.Stroke.all.filter(stroke => landmark.thing.has_shape(stroke))
      expect tab.count(css("{drawing} .stroke")) == mimes.size
      expect tab.count(css("{drawing} > g ~ path")) == 0
      for stroke in mimes {
        expect tab.attribute(css("{drawing} [data-stroke={stroke.name}]"), "d")
          == strokes.outline(stroke)
      }
    }

    tab.close()
  }

  expect seen.size == Thing.all.size
}
