// The words beside the button: a forecast for the event that's being looked at, or else a report of
// the last rewind.
import ../forecast
import ../game
import ../inspection
import ./forecast_box { ForecastBox }

pub view Caption() {
  <div class="caption" role="status">
    <div class.covered={inspection.chosen is not none}><Report/></div>
    if inspection.chosen is some(chosen) {
      <ForecastBox chosen={chosen}><Heading id={chosen.id}/><Forecast id={chosen.id}/></ForecastBox>
    }
  </div>
}

view Report() {
  if game.last_rewind is some(last) {
    <Heading id={last.undone[0]}/>
    <p class.costly={not last.hearts.is_empty()}>"That undid {last.summary(game.room)}."</p>
  } else {
    <p class="heading">"The wizard's teapot is in pieces, and he's due home."</p>
    <p>"Hold as the wand passes a thing to rewind it. Point at a bead to see what would go."</p>
  }
}

view Heading(id: Int) {
  live told = game.timeline.events[id]

  <p class="heading" class.undone={not game.timeline.stands(id)}>
    "{@told.thing.label}: {@told.text}"
  </p>
}

view Forecast(id: Int) {
  live outcome = forecast.rewinding_to(game.timeline, id)

  if @outcome.rewinds == 0 {
    <p>"This has been undone, so it never happened."</p>
  } else {
    <p class.costly={not @outcome.hearts.is_empty()}>
      "{@outcome.rewinds.with_noun("rewind", "rewinds")} would undo {@outcome.summary(game.room)}."
    </p>
  }
}
