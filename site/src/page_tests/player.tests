// The steps and questions that the page tests share. Those about the screen are in screen.tests.
import test_tabs { BrowserTab, css, open_blank_tab, role, wait }

import ../evenings { Evening }
import ../forecast
import ../room { Room }
import ../things { Thing }

pub const button = "Hold to rewind"

// Sound would move each test to Chromium, which is much slower, so the room opens muted. The screen
// has its size before the page loads.
pub fn open_room(
  evening: Evening,
  number: Int,
  size: (Int, Int)? = none,
  has_touch: Bool = false,
) -> BrowserTab {
  tab = open_blank_tab()
  if has_touch { tab.add_touch_screen() }
  if size is some((width, height)) { tab.resize(width, height) }
  tab.set_frame_rate(20)
  tab.store(:local, "is_muted", "true")
  tab.visit("/?evening={evening.name}&room={number}")
  tab
}

// Waits for the wand to reach the near edge of a thing.
pub fn await_wand(tab: BrowserTab, label: Str) {
  while tab.texts(css(".targeted")) == [label] { wait(150ms) }
  for _ in 0..100 {
    if tab.texts(css(".targeted")) == [label] { return }
    wait(150ms)
  }

  panic("the wand never came to {label}")
}

// Holds Space on a thing for long enough to rewind it by one to four events.
pub fn rewind(tab: BrowserTab, label: Str, count: Int = 1) {
  await_wand(tab, label)
  tab.key_down("space")
  wait([700ms, 1150ms, 1480ms, 1740ms][count - 1])
  tab.key_up("space")
}

pub fn is_casting(tab: BrowserTab) -> Bool { tab.attribute(button, "aria-pressed") == "true" }

// The selector for a line of the history that's open, counting from 0.
pub fn line(at: Int) -> Text { ".histories li:nth-child({at + 1}) .entry" }

// A heading, and then a forecast or a report.
pub fn caption(tab: BrowserTab) -> List<Text> { tab.texts(css(".caption p")) }

// What the caption should say of an event, before any rewind.
pub fn foretold(room: Room, id: Int) -> List<Text> {
  (told, outcome) = (room.start.events[id], forecast.rewinding_to(room.start, id))
  [
    "{told.thing.label}: {told.text}",
    "{outcome.rewinds.with_noun("rewind", "rewinds")} would undo {outcome.summary(room)}.",
  ]
}

pub const opening_words = "The wizard's teapot is in pieces, and he's due home."

pub fn undone_count(tab: BrowserTab) -> Int { tab.count(css(".bead.undone")) }

pub fn result_of(tab: BrowserTab) -> Text {
  stars = tab.attribute(css(".result .stars"), "aria-label") else "no stars"
  "{stars}. {tab.texts(css(".result h2, .result .explanation")).join(". ")}"
}

pub fn follow_answer(tab: BrowserTab) {
  tab.click("How to play")
  tab.click("Stuck? Peek at the answer")
  answer = tab.texts(css("#answer"))[0].cut(':').1 else panic("the answer follows a colon")
  tab.click("Back to the room")

  for name in answer.replace(".", "").split(',') {
    thing = Thing.from_name(name.trim()) else panic("the answer names things")
    rewind(tab, thing.label)
  }
}

// What's listed under Spare.
pub fn hearts(tab: BrowserTab) -> List<Text> { tab.texts(css("#hearts li")) }

pub fn toggle_favorite(tab: BrowserTab, label: Str) {
  tab.click(role(:tab, label))
  tab.click("Favorite")
}

// The best stars of each evening, from Monday to Dawn.
pub fn stars_shown(tab: BrowserTab) -> List<Int> {
  Evening.all.map(evening => tab.count(css("#evening-{evening.name} .earned")))
}
