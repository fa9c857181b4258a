// What the wizard makes of the room when he gets home.
import ./timeline { Timeline }
import ./undoing { spares_teapot }

pub table Verdict | stars: Int {
  no_teapot       | 0
  caught          | 0
  costly          | 1
  tidy            | 2
  perfect         | 3
}

// Whether there's still a teapot, in however many pieces.
pub fn has_teapot(timeline: Timeline) -> Bool {
  claim result == spares_teapot(timeline.events, timeline.undone)

  not timeline.unmade().has(:teapot)
}

pub fn judge(timeline: Timeline, rewinds: Int, par: Int) -> Verdict {
  claim (result.stars >= 1) == (has_teapot(timeline) and timeline.is_mended())
  claim (result.stars >= 2) == (result.stars >= 1 and timeline.is_unspoiled())
  claim (result.stars == 3) == (result.stars >= 2 and rewinds <= par)
  claim (result == :no_teapot) == not has_teapot(timeline)

  if not has_teapot(timeline) { return :no_teapot }
  if not timeline.is_mended() { return :caught }
  if not timeline.is_unspoiled() { return :costly }
  if rewinds > par { :tidy } else { :perfect }
}
