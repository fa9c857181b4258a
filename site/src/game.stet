// The round that's being played, the frames that move it on, and the stars that it earns.
import storage

import ./address
import ./choice { Choice, rooms_per_evening }
import ./dealer
import ./evenings { Evening }
import ./favorite { Refusal }
import ./forecast
import ./inspection
import ./progress { Progress }
import ./room { Room }
import ./round { Round }
import ./things { Thing }

// Something that can hold the button down. Each finger or pen has an id of its own.
pub type Grip = space | enter | mouse | touch(id: Int)

live saved = storage.slot("progress", Progress {})
pub live earned = @saved.value

pub var chosen = address.read_choice(any_room(@earned.first_unmended()))

// The chosen room, with no favorite.
var dealt = dealer.deal(@chosen.evening, @chosen.number)
pub var current = new_round(opening_room())
pub var is_reading_help = false
var grips: List<Grip> = []
pub var rounds_begun = 1

// The round changes at every frame. Views that read just these parts are redrawn far less often.
pub live room = @current.room
pub live timeline = @current.timeline
pub live rewound = @current.rewound
pub live phase = @current.phase
pub live target = @current.target()
pub live is_held = @current.is_held()

pub live last_rewind = forecast.last_rewind(@room.start, @rewound)

// A favorite that can't be had is left out.
fn opening_room() -> Room {
  thing = address.read_favorite() else return @dealt
  favorite.favor(@dealt, thing) catch _ { @dealt }
}

fn any_room(evening: Evening) -> Choice {
  Choice { evening, number: 1 + Random.below(rooms_per_evening) }
}

fn new_round(wanted: Room) -> Round { Round(wanted, @chosen.evening.ms_per_place()) }

pub fn open_new_room(evening: Evening) {
  @chosen = any_room(evening)
  @dealt = dealer.deal(evening, @chosen.number)
  begin(new_round(@dealt))
}

pub fn start_over() { begin(new_round(@room)) }

pub fn toggle_favorite(thing: Thing) -> Refusal? {
  @current = favorite.toggled(@current, @dealt, thing) catch refusal { return refusal }
  none
}

fn begin(take fresh: Round) {
  @current = fresh
  @grips.clear()
  inspection.open_history(:teapot)
  @rounds_begun += 1
}

task keep_address_true {
  restart on @chosen, @room.favorite

  address.write(@chosen, @room.favorite)
}

pub fn press(grip: Grip) {
  @grips.push(grip)
  @current.press()
}

// The spell lasts until the last grip is let go.
pub fn release(grip: Grip) {
  @grips.retain(other => other != grip)
  if @grips.is_empty() { @current.release() }
}

fn release_all() {
  @grips.clear()
  @current.release()
}

pub fn open_help() {
  release_all()
  @is_reading_help = true
}

pub fn close_help() { @is_reading_help = false }

task swing {
  run while @phase != :over and not @is_reading_help

  var last_frame = (await Window.next_frame()).to_int_clamped()
  loop {
    now = (await Window.next_frame()).to_int_clamped()

    // A hidden tab gets no frames, and the wizard shouldn't gain from that.
    @current.advance(min(now - last_frame, 50))
    last_frame = now
  }
}

task save_stars {
  run while @phase == :over

  (evening, stars) = (@chosen.evening, @current.verdict().stars)
  @saved.change(it => it.record(evening, stars))
}

// A key that's let go in another window is never reported.
task release_on_leaving {
  loop {
    await Window.wait_for(["blur"])
    release_all()
  }
}
