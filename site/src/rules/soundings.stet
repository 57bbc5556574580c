// What every skipper knows of the bottom, which the picture shows the player. It's kept as a grid
// because a search for a route asks about thousands of places.
import ./bay
import ./geometry { Vector, at }

const spacing = 15.0
const columns = 100
const rows = 67

const decimeters = survey()

// Each square takes the height of its highest neighbor, which leaves some room round every shoal.
fn survey() -> List<Int> {
  var highest = List.filled(columns * rows, 0)
  for i in 0..highest.size {
    center = at(F64(i % columns) + 0.5, F64(i / columns) + 0.5) * spacing
    height = (bay.bed_height(center) * 10.0).ceil().to_int_clamped(0, 99)
    for across in [-spacing, 0.0, spacing] {
      for down in [-spacing, 0.0, spacing] {
        neighbor = square_at(center + at(across, down))
        highest[neighbor] = max(highest[neighbor], height)
      }
    }
  }

  highest
}

fn square_at(place: Vector) -> Int {
  column = (place.x / spacing).floor().to_int_clamped(0, columns - 1)
  row = (place.y / spacing).floor().to_int_clamped(0, rows - 1)
  row * columns + column
}

// The height of the highest ground near a place.
pub fn height_near(place: Vector) -> F64 { F64(decimeters[square_at(place)]) / 10.0 }

expect F64(columns) * spacing >= bay.width and F64(rows) * spacing >= bay.height
expect bay.shoals.all(shoal => height_near(shoal.center) > 0.8 * shoal.crest)
expect height_near(at(750.0, 450.0)) == 0.0
