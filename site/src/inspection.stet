// What the player is looking into, which needn't be what the wand points at.
import ./things { Thing }

pub var thing = Thing.teapot
pub var event_id: Int? = none

pub fn look_at_thing(wanted: Thing) {
  @thing = wanted
  look_away()
}

pub fn look_at_event(owner: Thing, id: Int) {
  @thing = owner
  @event_id = id
}

pub fn look_away() { @event_id = none }

// A finger leaves as soon as it's lifted, which would give no time to read.
pub fn pointer_left(event: PointerEvent) {
  if not event.touch { look_away() }
}
