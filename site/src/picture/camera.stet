// Which part of the bay a canvas shows.
import page { Rect }
import ../rules/bay
import ../rules/geometry { Vector, at }

// `corner` is the place at the canvas's top left, and `span` is how much of the bay it covers.
pub data Camera { corner: Vector, span: Vector, pixels_per_unit: F64 }

// Any smaller than this, and a sail is too small to read.
const least_pixels_per_unit = 0.56

pub fn whole_bay(pixels: Vector) -> Camera { aimed(pixels, fitting_scale(pixels), bay.landing) }

// Shows the whole bay if there's room, and otherwise the boat with the water between it and home.
pub fn following(pixels: Vector, boat: Vector) -> Camera {
  scale = max(fitting_scale(pixels), least_pixels_per_unit)
  most = pixels * (0.27 / scale)
  lead = (bay.landing - boat) / 2.0
  aimed(pixels, scale, boat + at(lead.x.clamp(-most.x, most.x), lead.y.clamp(-most.y, most.y)))
}

// A closer view, which fills a canvas of any shape.
pub fn on_the_town(pixels: Vector) -> Camera {
  aimed(pixels, max(pixels.x / 1100.0, pixels.y / 720.0), at(880.0, 330.0))
}

pub fn is_cramped(pixels: Vector) -> Bool { fitting_scale(pixels) < least_pixels_per_unit }

pub fn Camera.place_at(self, pixel: Vector) -> Vector { @corner + pixel / @pixels_per_unit }

// The pixels that show a part of the bay.
pub fn Camera.pixels_of(self, part: Rect) -> Rect {
  start = (at(part.x, part.y) - @corner) * @pixels_per_unit
  size = at(part.width, part.height) * @pixels_per_unit
  Rect { x: start.x, y: start.y, width: size.x, height: size.y }
}

// A camera at the same scale that covers everywhere that this one could pan to.
pub fn Camera.widened(self) -> Camera {
  Camera {
    ..self,
    corner: at(min(@corner.x, 0.0), min(@corner.y, 0.0)),
    span: at(max(@span.x, bay.width), max(@span.y, bay.height)),
  }
}

fn fitting_scale(pixels: Vector) -> F64 { min(pixels.x / bay.width, pixels.y / bay.height) }

// Spare width is shared between the two sides, and spare height goes to the sky.
fn aimed(pixels: Vector, pixels_per_unit: F64, focus: Vector) -> Camera {
  span = pixels / pixels_per_unit
  hidden = at(bay.width, bay.height) - span
  wanted = focus - span / 2.0
  x = if hidden.x > 0.0 { wanted.x.clamp(0.0, hidden.x) } else { hidden.x / 2.0 }
  y = if hidden.y > 0.0 { wanted.y.clamp(0.0, hidden.y) } else { hidden.y }
  Camera { corner: at(x, y), span, pixels_per_unit }
}
