// The round that's being played, and the frames that move it on.
import router
import storage

import ./choice { Choice, rooms_per_evening }
import ./dealer
import ./evenings { Evening }
import ./favorite { Refusal }
import ./forecast
import ./inspection
import ./page_height
import ./progress { Progress }
import ./room { Room }
import ./round { Round }
import ./things { Thing }

// Something that can hold the button down. Each finger or pen has an id of its own.
pub type Grip = space | enter | mouse | touch(id: Int)

live saved = storage.slot("progress", Progress {})
pub live earned = @saved.value

pub var chosen = opening_choice()

// The chosen room, with no favorite.
var dealt = dealer.deal(@chosen.evening, @chosen.number)
pub var current = new_round(opening_room())
pub var is_reading_help = false
var grips: List<Grip> = []
var rounds_begun = 1

// The round changes at every frame. Views that read just these parts are redrawn far less often.
pub live room = @current.room
pub live timeline = @current.timeline
pub live rewound = @current.rewound
pub live phase = @current.phase
pub live target = @current.target()
pub live is_held = @current.is_held()

pub live last_rewind = forecast.last_rewind(@room.start, @rewound)

fn opening_choice() -> Choice {
  usual = any_room(@earned.first_unmended())
  Choice.read(router.query("evening") else "", router.query("room") else "", usual)
}

// A favorite that can't be had is left out.
fn opening_room() -> Room {
  thing = Thing.from_name(router.query("favorite") else "") else return @dealt
  favorite.favor(@dealt, thing) catch _ { @dealt }
}

fn any_room(evening: Evening) -> Choice {
  Choice { evening, number: 1 + Random.below(rooms_per_evening) }
}

fn new_round(wanted: Room) -> Round { Round(wanted, @chosen.evening.ms_per_place()) }

pub fn open_new_room(evening: Evening) {
  @chosen = any_room(evening)
  @dealt = dealer.deal(evening, @chosen.number)
  begin(new_round(@dealt))
}

pub fn start_over() { begin(new_round(@room)) }

pub fn toggle_favorite(thing: Thing) -> Refusal? {
  @current = favorite.toggled(@current, @dealt, thing) catch refusal { return refusal }
  none
}

fn begin(take fresh: Round) {
  @current = fresh
  @grips.clear()
  inspection.open_history(:teapot)
  @rounds_begun += 1
}

// Scrolls just far enough to show the room, the button and the seconds left.
fn show_play() {
  if @phase == :over { return }
  Window.scroll_into_view("controls")
  Window.scroll_into_view("stage")
}

task show_play_at_start {
  restart on @rounds_begun

  await next_draw()
  show_play()
}

// A phone's window is also resized as its address bar comes and goes, which mustn't undo a scroll.
task show_play_on_turning {
  loop {
    was_sideways = is_sideways()
    while is_sideways() == was_sideways { await Window.wait_for(["resize"]) }

    // A forecast could be pinned over the room.
    inspection.put_forecast_away()
    page_height.release()
    show_play()
  }
}

fn is_sideways() -> Bool { Window.matches_media("(orientation: landscape)") }

task show_room_in_address {
  restart on @chosen, @room.favorite

  (evening, number) = (@chosen.evening.name, @chosen.number)
  if @room.favorite is some(thing) {
    router.replace("?evening={evening}&room={number}&favorite={thing.name}")
  } else {
    router.replace("?evening={evening}&room={number}")
  }
}

pub fn press(grip: Grip) {
  @grips.push(grip)
  @current.press()
  inspection.put_forecast_away()
  show_play()
}

// The spell lasts until the last grip is let go.
pub fn release(grip: Grip) {
  @grips.retain(other => other != grip)
  if @grips.is_empty() { @current.release() }
}

fn release_all() {
  @grips.clear()
  @current.release()
}

pub fn open_help() {
  release_all()
  @is_reading_help = true
}

pub fn close_help() { @is_reading_help = false }

task swing {
  run while @phase != :over and not @is_reading_help

  var last_frame = (await Window.next_frame()).to_int_clamped()
  loop {
    now = (await Window.next_frame()).to_int_clamped()

    // A hidden tab gets no frames, and the wizard shouldn't gain from that.
    @current.advance(min(now - last_frame, 50))
    last_frame = now
  }
}

task save_stars {
  run while @phase == :over

  (evening, stars) = (@chosen.evening, @current.verdict().stars)
  @saved.change(it => it.record(evening, stars))
}

// A key that's let go in another window is never reported.
task release_on_leaving {
  loop {
    await Window.wait_for(["blur"])
    release_all()
  }
}
