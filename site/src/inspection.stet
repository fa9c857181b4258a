// What the player is looking into, which needn't be what the wand points at.
import ./page_height
import ./things { Thing }

// An event can be chosen by its bead in the room, or by its line in a history.
pub type Via = bead | line
pub data ChosenEvent { id: Int, via: Via }

// The thing whose history is open, and the event whose forecast is wanted.
pub var thing = Thing.teapot
pub var chosen: ChosenEvent? = none
pub live chosen_id = @chosen?.id

pub fn open_history(wanted: Thing) {
  @thing = wanted
  page_height.release()
  put_forecast_away()
}

pub fn choose(owner: Thing, take wanted: ChosenEvent) {
  if owner != @thing { page_height.hold() }
  @thing = owner
  @chosen = wanted
}

pub fn put_forecast_away() { @chosen = none }
