// The sorts of bead that an event can be drawn as.
import ./events { Event }

// `radius` is how far a bead reaches from its middle, and has to cover its shape in
// views/beads.stet.
pub table Sort | radius: F64 {
  making       | 10.0
  flaw         | 16.0
  mischief     | 15.0
  accident     | 19.5
  precious     | 17.5
}

pub fn Sort.of(event: Event) -> Sort {
  if event.is_precious() { return :precious }
  if event.is_accident() { return :accident }
  if event.is_flaw { return :flaw }
  if event.kind == :mischief { :mischief } else { :making }
}
