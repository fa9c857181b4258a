// Whether a room's best-looking forecasts are the wrong way to begin.
import ./forecast
import ./solver
import ./things { Thing }
import ./timeline { Timeline }

// A bead's forecast, and the thing that would be rewound.
data Opening { thing: Thing, rewinds: Int, accidents: Int }

// Of the forecasts that lose nothing precious, those that mend the most accidents per rewind.
fn best_looking(start: Timeline) -> List<Opening> {
  var safe = List<Opening>()
  for id, event in start.events {
    outcome = forecast.rewinding_to(start, id)
    if outcome.hearts.is_empty() {
      safe.push(Opening {
        thing: event.thing,
        rewinds: outcome.rewinds,
        accidents: outcome.accidents,
      })
    }
  }

  safe.filter(
    one => safe.all(other => one.accidents * other.rewinds >= other.accidents * one.rewinds)
  )
}

// Whether each of them puts par out of reach.
pub fn is_set(start: Timeline, things: [Thing], par: Int) -> Bool {
  best_looking(start).all(opening => {
    later = start.after(List.filled(opening.rewinds, opening.thing))
    opening.rewinds > par or solver.shortest_plan(later, things, par - opening.rewinds) is none
  })
}
