// The wand's swing. It's measured in places: the leftmost thing spans 0 to 1, the next 1 to 2, and
// so on.

// The spell drags at the wand, which leaves time to rewind a thing more than once.
const pace_while_held = 0.35

pub type Wand { pub readonly places: Int, pub readonly ms_per_place: Int, distance: F64 }
  claim @places >= 1 and @ms_per_place >= 1

// It starts in the middle of the first place, heading right.
pub fn Wand.new(places: Int, ms_per_place: Int) -> Wand {
  require places >= 1 and ms_per_place >= 1

  Wand { places, ms_per_place, distance: 0.5 }
}

pub fn Wand.swing(edit self, ms: Int, is_held: Bool) {
  pace = if is_held { pace_while_held } else { 1.0 }
  @distance = (@distance + pace * F64(ms) / F64(@ms_per_place)).floor_mod(2.0 * F64(@places))
}

pub fn Wand.position(self) -> F64 { min(@distance, 2.0 * F64(@places) - @distance) }

pub fn Wand.place(self) -> Int { @position().to_int_clamped(0, @places - 1) }

// How long it takes to swing there and back.
pub fn Wand.period_ms(self) -> Int { 2 * @places * @ms_per_place }
