import test_tabs { BrowserTab, css, open_tab, wait }
import ../art/strokes
import ../playing { attributes, press_cards, start_walk, walk_cards, walk_keys }
import ../rules/seeding { puzzle_for }

with test_tabs

fn is_cat_ginger(tab: BrowserTab) -> Bool {
  tab.count(css("[data-thing=cat] [fill='#d69a3c']")) > 0
}

test "a wrong turn leaves faint footprints, and colors what was visited" {
  tab = open_tab("/")
  expect not is_cat_ginger(tab)
  walk_cards(tab, [0])
  tab.click("Start over")
  expect is_cat_ginger(tab) and tab.count(css(".old-walk")) == 1
  expect tab.count(css(".road")) == 0 and tab.count(css(".inscription")) == 0
}

test "only the last four walks leave footprints, though every try is kept" {
  set_time_limit(120s)
  tab = open_tab("/?village=1")
  for keys in ["a", "r", "l", "al", "la"] {
    walk_keys(tab, keys)
    tab.click("Start over")
  }

  expect tab.count(css(".old-walk")) == 4
  expect (tab.stored(:local, "work/1") else "").contains(`"tries":[[0],[2],[3],[0,3],[3,0]]`)
  walk_keys(tab, "aa")
  expect tab.stored(:local, "album")
    == `{"entries":[{"village":1,"walks":[[0],[2],[3],[0,3],[3,0],[0,1]]}]}`
}

test "footprints and color appear during the walk" {
  tab = open_tab("/")
  press_cards(tab, [0, 1])
  start_walk(tab)
  wait(3s)
  expect not is_cat_ginger(tab)
  wait(4s)
  expect is_cat_ginger(tab) and tab.is_visible("Hurry them along")

  // The cat is 19 paces off in a straight line, and the trail bends a little.
  prints = tab.attribute(css(".wet-prints path:first-child"), "d") else ""
  expect 19 <= prints.bytes.count(letter => letter == 'M') <= 22
}

test "arriving finishes the painting, and names the way that was taken" {
  tab = open_tab("/?village=12")
  walk_cards(tab, [3, 4, 0, 1, 2])
  expect tab.texts(css(".inscription text"))
    == ["To the stream", "by way of the heron, pine, parasol and snake", "12"]
  painted = [109, 145, 181, 217, 253].filter_map(
    x => tab.attribute(css(".inscription [transform^='translate({x} '] .stroke"), "data-stroke")
  )
  expect painted == ["line", "line", "arch", "ripple", "ripple"]
  expect tab.count(css(".road")) == 5 and tab.count(css(".traveler")) == 1
  expect tab.count(css(".landmark[opacity]")) == 7
}

test "every thing has just the strokes that mime it, in ink, over the rest of its drawing" {
  set_time_limit(120s)
  var seen = Set<Thing>()
  for number in 1..=20 {
    puzzle = puzzle_for(number)
    if puzzle.village.landmarks.all(it => seen.has(it.thing)) { continue }
    tab = open_tab("/?village={number}")
    expect attributes(tab, ".hand button", "d", inside: ".stroke")
      == puzzle.hand.map(strokes.outline)
    for landmark in puzzle.village.landmarks {
      if not seen.add(landmark.thing) { continue }
      drawing = "[data-thing={landmark.thing.name}]"
      mimes = things.Stroke.all.filter(stroke => landmark.thing.has_shape(stroke))
      expect tab.count(css("{drawing} .stroke")) == mimes.size
      expect tab.count(css("{drawing} > g ~ path")) == 0
      for stroke in mimes {
        expect tab.attribute(css("{drawing} [data-stroke={stroke.name}]"), "d")
          == strokes.outline(stroke)
        expect tab.attribute(css("{drawing} [data-stroke={stroke.name}]"), "fill") == "#1b1a1f"
      }
    }

    tab.close()
  }

  expect seen.size == Thing.all.size
}

test "an arrival for two makes one painting, with both trails and both goals" {
  set_time_limit(120s)
  tab = open_tab("/?village=12&travelers=2")
  walk_keys(tab, "arro")
  expect tab.texts(css(".inscription text"))[0] == "To the gong and the lantern"
  for role in ["traveler", "friend"] {
    expect tab.count(css("#painting .road[data-role={role}]")) == 4
    expect tab.count(css("#painting .traveler[data-role={role}]")) == 1
  }

  tab.click("Save the painting")
  expect tab.downloads().map(it => it.name) == ["village-12-two.svg"]
  expect tab.downloads()[0].body.contains("To the gong and the lantern")
  tab.click("On to the next village")
  expect tab.address() == "/?village=13&travelers=2"
}

test "the inscription for two names each one's way, and a shrug leaves no road" {
  set_time_limit(120s)
  (number, keys, ways, roads) = each(
    (1, "rl", ["by way of the kettle", "straight there"], 3),
    (103, "orll", ["by way of the lantern, snake and heron", "by way of the waterwheel"], 6),
  )
  tab = open_tab("/?village={number}&travelers=2")
  walk_keys(tab, keys)
  expect tab.texts(css(".inscription text"))[1..3]
    == ["the traveler {ways[0]}", "the friend {ways[1]}"]
  expect tab.count(css(".road")) == roads
}

test "each of two leaves their own kind of footprints, wet and dry" {
  tab = open_tab("/?village=3&travelers=2")
  walk_keys(tab, "a")

  // A sandal's print is a curve, and a clog's is straight bars.
  for prints in [".old-walk:nth-child(1)", ".wet-prints[data-role=traveler] path"] {
    expect (tab.attribute(css(prints), "d") else "").contains(" C ")
  }

  for prints in [".old-walk:nth-child(2)", ".wet-prints[data-role=friend] path"] {
    expect tab.attribute(css(prints), "d") is some(outline)
      and outline.has('Z')
      and not outline.has('C')
  }
}
