// Each thing's history, in words.
import test_tabs { css, role }

import ./player { open_room, rewind }

with test_tabs

test "a thing's history is told oldest first, with what's undone struck out" {
  tab = open_room(:monday, 1)
  expect tab.texts(css(".entry")) == [
    "Thrown on the wheel",
    "Glazed blue and fired",
    "Snagged and smashed by the cozy's loose loop",
  ]

  rewind(tab, "Boots")
  tab.click(role(:tab, "Boots"))
  expect tab.texts(css(".histories h3")) == ["Boots, once a piece of hide"]
  expect tab.texts(css(".entry span")) == ["Cut into soles", "Stitched into boots"]
  expect tab.texts(css(".entry del")) == ["Given new shoelaces, plaited from the cozy's yarn"]
}
