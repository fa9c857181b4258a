// A bead opens its thing's history. If that made the page shorter while it was scrolled to its end,
// the bead would slip from under the pointer.
import page

pub var least = 0.0

// Keeps the page long enough to reach the bottom of the screen, as it's scrolled now.
pub fn hold() {
  if page.rect(".page") is some(whole) { @least = F64(Window.size().1) - whole.y }
}

pub fn release() { @least = 0.0 }
