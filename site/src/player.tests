// Steps that the page tests share.
import test_tabs { BrowserTab, css, open_blank_tab, open_tab, wait }

import ./evenings { Evening }
import ./things { Thing }

// Sound would move each test to Chromium, which is much slower, so the room opens muted.
pub fn open_room(evening: Evening, number: Int) -> BrowserTab {
  tab = open_tab("/?evening={evening.name}&room={number}")
  tab.set_frame_rate(20)
  tab.store(:local, "is_muted", "true")
  tab
}

// These lie on both sides of each size at which the styles change, from the smallest phone up.
pub const short_sides = [320, 390, 512, 513, 544, 545, 800]
pub const long_sides = [568, 667, 896, 897, 1280]

// The screen has its size before the page loads.
pub fn open_on_screen(
  address: Str,
  width: Int,
  height: Int,
  has_touch: Bool = false,
) -> BrowserTab {
  tab = open_blank_tab()
  if has_touch { tab.add_touch_screen() }
  tab.resize(width, height)
  tab.set_frame_rate(20)
  tab.store(:local, "is_muted", "true")
  tab.visit(address)
  tab
}

// The parts that aren't wholly on the screen, as it's scrolled now.
pub fn off_screen(tab: BrowserTab, parts: [Text], width: Int, height: Int) -> List<Text> {
  parts.filter(part => {
    box = tab.bounding_box(css(part))
    box.x < 0.0 or box.y < 0.0 or box.x + box.width > F64(width) or box.y + box.height > F64(height)
  })
}

// Scrolls the page until a part is `y` pixels from the top of the screen, or as near as it can be.
pub fn scroll_until(tab: BrowserTab, part: Str, y: F64) {
  tab.hover(css(part))
  tab.scroll_by(css(part), 0.0, tab.bounding_box(css(part)).y - y)
}

// Waits for the wand to reach the near edge of a thing.
pub fn await_wand(tab: BrowserTab, label: Str) {
  while tab.texts(css(".targeted")) == [label] { wait(150ms) }
  for _ in 0..100 {
    if tab.texts(css(".targeted")) == [label] { return }
    wait(150ms)
  }

  panic("the wand never came to {label}")
}

// Holds Space on a thing for long enough to rewind it by one to four events.
pub fn rewind(tab: BrowserTab, label: Str, count: Int = 1) {
  await_wand(tab, label)
  tab.key_down("space")
  wait([700ms, 1150ms, 1480ms, 1740ms][count - 1])
  tab.key_up("space")
}

pub fn undone_count(tab: BrowserTab) -> Int { tab.count(css(".bead.undone")) }

pub fn result_of(tab: BrowserTab) -> Text {
  stars = tab.attribute(css(".result .stars"), "aria-label") else "no stars"
  "{stars}. {tab.texts(css(".result h2, .result .explanation")).join(". ")}"
}

pub fn follow_answer(tab: BrowserTab) {
  tab.click("How to play")
  tab.click("Stuck? Peek at the answer")
  answer = tab.texts(css("#answer"))[0].cut(':').1 else panic("the answer follows a colon")
  tab.click("Back to the room")

  for name in answer.replace(".", "").split(',') {
    thing = Thing.from_name(name.trim()) else panic("the answer names things")
    rewind(tab, thing.label)
  }
}

// What's listed under Spare.
pub fn hearts(tab: BrowserTab) -> List<Text> { tab.texts(css("#hearts li")) }
