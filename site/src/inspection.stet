// What the player is looking into, which needn't be what the wand points at.
import page

import ./things { Thing }

// The two places where an event can be chosen.
pub type Handle = bead | line

pub var thing = Thing.teapot
pub var event_id: Int? = none
pub var handle = Handle.bead

// A bead opens its thing's history. If that made the page shorter while it was scrolled to its end,
// the bead would slip from under the pointer.
pub var least_page_height = 0.0

pub fn look_at_thing(wanted: Thing) {
  @thing = wanted
  @least_page_height = 0.0
  look_away()
}

pub fn look_at_event(owner: Thing, id: Int, chosen_by: Handle) {
  if owner != @thing and page.rect(".page") is some(whole) {
    @least_page_height = F64(Window.size().1) - whole.y
  }

  @thing = owner
  @event_id = id
  @handle = chosen_by
}

pub fn look_away() { @event_id = none }

pub fn look_away_from(id: Int) {
  if @event_id == id { look_away() }
}

// A mouse chooses by moving, since it also enters whatever is scrolled under it. A finger that
// moves is scrolling, so it chooses as it lifts, which is heard where it came down.
pub fn pointer_moved(event: PointerEvent, owner: Thing, id: Int, chosen_by: Handle) {
  if not event.touch { look_at_event(owner, id, chosen_by) }
}

// A finger leaves as soon as it's lifted, which would give no time to read.
pub fn pointer_left(event: PointerEvent, id: Int) {
  if not event.touch { look_away_from(id) }
}
