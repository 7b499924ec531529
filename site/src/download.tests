import test_tabs { open_tab }
import ./playing { walk_cards }

with test_tabs

test "a finished painting can be saved, with all that it refers to" {
  tab = open_tab("/")
  walk_cards(tab, [0, 1])
  tab.click("Save the painting")
  file = tab.downloads()[0]
  expect file.name == "village-1.svg"
  for part in [`xmlns="http://www.w3.org/2000/svg"`, `id="bleed"`, `id="haze"`, "To the bridge"] {
    expect file.body.contains(part)
  }
}
