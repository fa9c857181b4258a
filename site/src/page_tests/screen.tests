// How the page tests scroll, and ask what's on a screen of a given size.
import test_tabs { BrowserTab, css }

// These lie on both sides of each size at which the styles change, from the smallest phone up.
pub const short_sides = [320, 390, 512, 513, 544, 545, 800]
pub const long_sides = [568, 667, 896, 897, 1280]

// Scrolls the page until a part is `y` pixels from the top of the screen, or as near as it can be.
pub fn scroll_until(tab: BrowserTab, part: Str, y: F64) {
  tab.hover(css(part))
  tab.scroll_by(css(part), 0.0, tab.bounding_box(css(part)).y - y)
}

pub fn scroll_to_bottom(tab: BrowserTab) { scroll_until(tab, ".histories h3", -1000.0) }

// The parts that aren't wholly on the screen, as it's scrolled now.
pub fn off_screen(tab: BrowserTab, parts: [Text], width: Int, height: Int) -> List<Text> {
  parts.filter(part => {
    box = tab.bounding_box(css(part))
    box.x < 0.0 or box.y < 0.0 or box.x + box.width > F64(width) or box.y + box.height > F64(height)
  })
}

// What isn't, of all that's needed to play: the room, the button and the clock's two figures.
pub fn out_of_sight(tab: BrowserTab, width: Int, height: Int) -> List<Text> {
  off_screen(tab, [".stage", "#hold", "[role=timer]", ".rewinds"], width, height)
}

// What keeps the chosen bead or line from being seen with its whole forecast.
pub fn obstacles(tab: BrowserTab, chosen: Str, width: Int, height: Int) -> List<Text> {
  var found = off_screen(tab, [chosen, ".forecast"], width, height)
  if tab.bounding_box(css(".forecast")).overlaps(tab.bounding_box(css(chosen))) {
    found.push("the forecast covers it")
  }

  found
}
