// The chimes, as a fake speaker hears them.
import test_tabs { BrowserTab, wait }

import ../evenings { Evening }
import ../speaker { Speaker }
import ./player { await_wand, button, open_room, undone_count }

with test_tabs, Speaker = FakeSpeaker {}

// As in a browser, it wakes only once sound is allowed, and takes a moment to. Being given a note
// is enough to wake it, and until it's awake it keeps them all back.
shared type FakeSpeaker {
  is_allowed: Bool = false,
  wakes_at: Moment? = none,
  on_time: Int = 0,
  kept_back: Int = 0,
}

FakeSpeaker is Speaker {
  fn wake(edit self) {
    if @is_allowed and @wakes_at is none { @wakes_at = Clock.now() + 100ms }
  }

  fn is_awake(self) -> Bool { @wakes_at is some(moment) and moment <= Clock.now() }

  fn ring(edit self, _frequency: F64, _delay_seconds: F64) {
    @wake()
    if @is_awake() { @on_time += 1 } else { @kept_back += 1 }
  }
}

fn open_with_sound(evening: Evening, number: Int) -> BrowserTab {
  tab = open_room(evening, number)
  tab.store(:local, "is_muted", none)
  tab
}

type Input = finger | space

// A key allows sound as it goes down, but a finger only as it's lifted.
fn rewind_once(tab: BrowserTab, label: Str, input: Input) {
  await_wand(tab, label)
  if input == :finger {
    tab.finger_down(button, 50, 20)
    wait(700ms)
    Speaker.is_allowed = true
    tab.finger_up()
  } else {
    Speaker.is_allowed = true
    tab.key_down("space")
    wait(700ms)
    tab.key_up("space")
  }
}

test "if the first touch is a hold, the second rewind sounds only its own chimes" {
  set_time_limit(120s)
  tab = open_with_sound(:tuesday, 12)
  rewind_once(tab, "Broom", :finger)
  first = undone_count(tab)
  rewind_once(tab, "Owl", :finger)
  expect 0 < first < undone_count(tab)
  expect Speaker.kept_back == 0 and Speaker.on_time == undone_count(tab) - first
}

// The rewind has three notes, and the tune for three stars has four.
test "a visit's first round sounds every chime that it can, and no other" {
  set_time_limit(120s)
  (input, notes) = each((Input.space, 7), (Input.finger, 4))
  tab = open_with_sound(:monday, 1)
  rewind_once(tab, "Cozy", input)

  // In Chromium, the fake's clock only moves between waits.
  for _ in 0..10 { wait(100ms) }
  expect Speaker.kept_back == 0 and Speaker.on_time == notes
}

test "chimes are dropped while the browser has stopped the sound, and sound again afterward" {
  set_time_limit(120s)
  tab = open_with_sound(:monday, 1)
  rewind_once(tab, "Knitting", :space)
  Speaker.is_allowed = false
  Speaker.wakes_at = none
  rewind_once(tab, "Teapot", :finger)
  rewind_once(tab, "Boots", :finger)
  expect Speaker.kept_back == 0 and Speaker.on_time == 2
}

test "a muted game leaves the speaker alone" {
  tab = open_room(:monday, 1)
  rewind_once(tab, "Cozy", :space)
  wait(1s)
  expect Speaker.wakes_at is none
}
