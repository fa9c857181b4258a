// The box that a forecast is drawn in. It lies over the caption if all of it shows there, and is
// otherwise pinned to an edge of the screen. Scrolling to it would move what's being pointed at.
import page { Rect }

import ../game
import ../inspection { ChosenEvent }

type Spot = caption | top | bottom

pub view ForecastBox(chosen: ChosenEvent, children: view()) {
  var spot = Spot.caption

  // How tall the box is depends on where it's drawn, so each spot is tried before the next paint.
  fn find_spot() {
    @spot = :caption
    await next_draw()
    (own, neighbors) = match chosen.via {
      :bead => ("#bead-{chosen.id}", "#web")
      :line => (".looked-at", ".histories")
    }

    (anchor, whole) = (box_of(own), screen())
    if not anchor.overlaps(whole) { return }

    for candidate in Spot.all {
      @spot = candidate
      await next_draw()
      if is_clear(box_of(".forecast"), [neighbors, "#controls"]) { return }
    }

    // It has to cover something, so it goes as far as it can from what was chosen.
    @spot = if anchor.y + anchor.height / 2.0 > whole.height / 2.0 { :top } else { :bottom }
  }

  task stay_in_sight {
    restart on chosen, game.timeline.undone

    loop {
      await find_spot()
      await Window.wait_for(["scroll", "resize"])
    }
  }

  // A finger has no other way to get at what a pinned forecast covers.
  <div
    class="forecast at-{@spot.name} of-{chosen.via.name}"
    role="presentation"
    on.click={if @spot != :caption { inspection.put_forecast_away() }}
  >
    children()
  </div>
}

fn screen() -> Rect {
  (width, height) = Window.size()
  Rect { x: 0.0, y: 0.0, width: F64(width), height: F64(height) }
}

fn box_of(selector: Str) -> Rect { page.rect(selector) else panic("{selector} is always drawn") }

// Whether all of a box is on the screen, and it covers none of the others.
fn is_clear(box: Rect, others: [Str]) -> Bool {
  0.0 <= box.y
    and box.y + box.height <= screen().height
    and not others.any(other => box.overlaps(box_of(other)))
}
