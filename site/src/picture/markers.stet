// A marker at the edge of the picture stands in for each plume that can't be read.
import browser
import page { Rect }
import ../rules/geometry { Vector, at, toward }
import ../rules/signs { Sign, Signs }
import ./camera { Camera }
import ./dhow
import ./marks
import ./paint { Pen }
import ./room
import ./smoke

// The picture's size, the part of the bay that it shows, and what lies over it. Here all sizes and
// boxes are in the picture's pixels.
pub data Screen { size: Vector, lens: Camera, covers: List<Rect> }

pub data Marker { plume: Sign, box: Rect }

// This takes in a margin of one pixel.
const full_size = at(36.0, 46.0)

fn Screen.outline(self, plume: Sign) -> List<Rect> {
  smoke.outline(plume).map(part => @lens.pixels_of(part))
}

fn Screen.shows(self, plume: Sign) -> Bool {
  @outline(plume).all(part => room.is_clear(part, @size, @covers))
}

fn Screen.smoke_in_view(self, plumes: [Sign]) -> List<Rect> {
  claim every plume in plumes {
    if @shows(plume) {
      every part in @outline(plume) {
        any box in result { identical(box, part) }
      }
    }
  }

  var parts = List<Rect>()
  for plume in plumes {
    if @shows(plume) { parts.extend(@outline(plume)) }
  }

  parts
}

// Where a line from the middle of the picture, through a place, meets the edge.
fn Screen.edge_toward(self, place: Vector) -> Vector {
  half = @size / 2.0
  way = toward(@lens.place_at(half).bearing_to(place))
  half + way / max(way.x.abs() / half.x, way.y.abs() / half.y)
}

pub fn arrange(seen: Signs, screen: Screen) -> List<Marker> {
  // A marker has the wind of a lit grill whose plume isn't in plain view.
  claim every marker in result {
    any plume in seen.plumes { identical(marker.plume, plume) and not screen.shows(plume) }
  }

  // It's in the picture, and clear of the covers, the player's boat and the other markers.
  claim every i, marker in result {
    room.is_clear(marker.box, screen.size, screen.covers)
      and not marker.box.overlaps(screen.lens.pixels_of(dhow.bounds(seen.pennant.place)))
      and every j, other in result { i == j or not marker.box.overlaps(other.box) }
  }

  // Nor does it hide a plume that has no marker.
  claim every marker in result {
    every plume in seen.plumes {
      if screen.shows(plume) {
        every part in screen.outline(plume) { not marker.box.overlaps(part) }
      }
    }
  }

  hidden = seen.plumes.filter(plume => not screen.shows(plume))
  smoky = screen.smoke_in_view(seen.plumes)
  taken = screen.covers + [screen.lens.pixels_of(dhow.bounds(seen.pennant.place))] + smoky[..]
  boxes = boxes_for(hidden.map(plume => screen.edge_toward(plume.place)), screen.size, taken)
  prove every box in boxes {
    every part in smoky { not box.overlaps(part) }
  }

  List.filled_by(boxes.size, i => Marker { plume: hidden[i], box: boxes[i] })
}

// Markers shrink if that's the only way to fit them all in.
fn boxes_for(targets: [Vector], picture: Vector, taken: [Rect]) -> List<Rect> {
  claim result.size <= targets.size and room.are_apart(result)
  claim every box in result { room.is_clear(box, picture, taken) }

  for scale in [1.0, 0.8, 0.65] {
    boxes = room.for_boxes(targets, full_size * scale, picture, taken)
    if boxes.size == targets.size { return boxes }
  }

  room.for_boxes(targets, full_size * 0.5, picture, taken)
}

// Like a plume, the arrow streams downwind from a flame, and further in more breeze.
pub fn draw(pen: Pen, marker: Marker, dots_per_pixel: F64) {
  // No test can read the figure from the canvas.
  claim paint.label(text: "{marker.plume.wind.knots.to_fixed(0)} kn") called

  (box, wind) = (marker.box, marker.plume.wind)
  scale = dots_per_pixel * box.width / full_size.x
  pen.set_transform(scale, 0, 0, scale, box.x * dots_per_pixel, box.y * dots_per_pixel)
  pen.begin_path()
  pen.round_rect(1.5, 1.5, full_size.x - 3.0, full_size.y - 3.0, 6.0)
  paint.fill(pen, "#12152e")
  paint.stroke(pen, "#8d91bd", 1.0)

  (center, along) = (at(18.0, 18.0), toward(wind.downwind()) * (10.0 + 1.1 * wind.knots))
  marks.draw_arrow(pen, center, along, "#f2f0f4", 2.0, barb: 6.0)
  paint.disc(pen, center - along / 2.0, 2.8, "#ff7a2e")
  paint.label(
    pen,
    "{wind.knots.to_fixed(0)} kn",
    at(18.0, 38.0),
    "#f2f0f4",
    font: "10px system-ui, sans-serif",
    outline: "transparent",
  )
}
