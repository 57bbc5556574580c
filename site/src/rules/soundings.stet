// What every skipper knows of the bottom, which is what the picture shows the player. It's kept as
// a grid because a search for a route asks about thousands of places.
import ./bay
import ./geometry { Vector, at, toward }

const spacing = 12.0
const columns = 125
const rows = 84

// Skippers leave this much room between themselves and a shoal.
const berth = 17.0

const decimeters: List<Int> = List.filled_by(columns * rows, i => {
  center = at(F64(i % columns) + 0.5, F64(i / columns) + 0.5) * spacing
  (highest_near(center) * 10.0).ceil().to_int_clamped(0, 99)
})

fn highest_near(place: Vector) -> F64 {
  var highest = bay.bed_height(place)
  for degrees in 0..360 by 45 {
    highest = max(highest, bay.bed_height(place + toward(F64(degrees)) * berth))
  }

  highest
}

// The height of the highest ground near a place.
pub fn height_near(place: Vector) -> F64 {
  column = (place.x / spacing).floor().to_int_clamped(0, columns - 1)
  row = (place.y / spacing).floor().to_int_clamped(0, rows - 1)
  F64(decimeters[row * columns + column]) / 10.0
}

expect F64(columns) * spacing >= bay.width and F64(rows) * spacing >= bay.height
expect bay.shoals.all(shoal => height_near(shoal.center) > 0.8 * shoal.crest)
expect height_near(at(750.0, 450.0)) == 0.0
