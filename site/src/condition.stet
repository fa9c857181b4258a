// What a thing looks like, given the part of its history that still stands.
import ./things { Harm, Thing }
import ./timeline { Timeline }

pub data Condition {
  // How many steps of its making still stand.
  made: Int = 0,
  harm: Harm? = none,
  is_restless: Bool = false,
  has_keepsake: Bool = false,
}

pub fn Condition.of(timeline: Timeline, thing: Thing) -> Condition {
  var found = Condition {}
  for id, event in timeline.events {
    if event.thing != thing or not timeline.stands(id) { continue }
    match event.kind {
      :making => found.made += 1
      :mischief => found.is_restless = true
      :accident(harm) => found.harm = harm
      :keepsake => found.has_keepsake = true
    }
  }

  found
}
