// The fingers that are pressing on the water, and which of them steers. A mouse counts as one.
import ./geometry { Vector }

// `pixel` is where it is in the bay's picture.
data Finger { id: Int, pixel: Vector }

// These are in the order in which they touched.
pub type Fingers { down: List<Finger> = [] }

pub fn Fingers.new() -> Fingers { Fingers {} }

pub fn Fingers.steering(self) -> Vector? {
  claim (result is none) == @down.is_empty()
  claim if not @down.is_empty() { identical(result, some(@down[@down.size - 1].pixel)) }

  @down.last()?.pixel
}

pub fn Fingers.put_down(edit self, id: Int, pixel: Vector) {
  claim identical(@steering(), some(pixel))
  claim identical(@down, (old @down).filter(finger => finger.id != id) + [Finger { id, pixel }])

  @lift(id)
  @down.push(Finger { id, pixel })
}

// Moving never adds a finger, or gives one the helm.
pub fn Fingers.slide(edit self, id: Int, pixel: Vector) {
  claim @down.size == old @down.size
  claim every i, before in old @down {
    identical(@down[i], if before.id == id { Finger { id, pixel } } else { before })
  }

  @down = @down.map(finger => if finger.id == id { Finger { id, pixel } } else { finger })
}

pub fn Fingers.lift(edit self, id: Int) {
  claim identical(@down, (old @down).filter(finger => finger.id != id))

  // Only a finger's own lifting takes the helm from it.
  claim if (old @down).last() is some(latest) and latest.id != id {
    identical(@steering(), some(latest.pixel))
  }

  @down.retain(finger => finger.id != id)
}

pub proof fn a_brush_leaves_the_helm_as_it_was(before: Fingers, id: Int, from: Vector, to: Vector) {
  require before.down.all(finger => finger.id != id)
  claim identical(brushed(before, id, from, to), before)
}

spec fn brushed(before: Fingers, id: Int, from: Vector, to: Vector) -> Fingers {
  var after = before
  after.put_down(id, from)
  after.slide(id, to)
  after.lift(id)
  after
}
