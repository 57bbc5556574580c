// Finds room on the picture for boxes that mustn't cover anything.
import page { Rect }
import ../rules/geometry { Vector, at }

pub fn middle(box: Rect) -> Vector { at(box.x + box.width / 2.0, box.y + box.height / 2.0) }

// Whether a box is wholly in the picture, and touches none of the others.
pub fn is_clear(box: Rect, picture: Vector, others: [Rect]) -> Bool {
  0.0 <= box.x
    and box.x + box.width <= picture.x
    and 0.0 <= box.y
    and box.y + box.height <= picture.y
    and not others.any(other => box.overlaps(other))
}

pub spec fn are_apart(boxes: [Rect]) -> Bool {
  every i, box in boxes {
    every j, other in boxes { i == j or not box.overlaps(other) }
  }
}

// A box for each target in turn, as near to it as there's room, until the room runs out.
pub fn for_boxes(targets: [Vector], size: Vector, picture: Vector, taken: [Rect]) -> List<Rect> {
  claim result.size <= targets.size
  claim every box in result { is_clear(box, picture, taken) }
  claim are_apart(result)

  var boxes = List<Rect>()
  for target in targets {
    box = nearest_box(target, size, picture, taken + copy boxes) else break
    boxes.push(box)
  }

  // Boxes that were crowded past each other change places, so that they lie as their targets do.
  for _ in 0..boxes.size {
    invariant are_apart(boxes)

    for i in 0..boxes.size {
      for j in 0..i {
        (apart, wanted) = (middle(boxes[i]) - middle(boxes[j]), targets[i] - targets[j])
        if apart.x * wanted.x + apart.y * wanted.y < 0.0 { boxes.swap(i, j) }
      }
    }
  }

  boxes
}

fn nearest_box(target: Vector, size: Vector, picture: Vector, taken: [Rect]) -> Rect? {
  claim if result is some(box) { is_clear(box, picture, taken) }

  tops = starts(target.y, size.y, picture.y, taken.map(other => (other.y, other.height)))
  var best: Rect? = none, least = F64.infinity()
  for x in starts(target.x, size.x, picture.x, taken.map(other => (other.x, other.width))) {
    for y in tops {
      box = Rect { x, y, width: size.x, height: size.y }
      distance = middle(box).distance_to(target)
      if distance < least and is_clear(box, picture, taken) { (best, least) = (box, distance) }
    }
  }

  best
}

// Along each axis, the nearest box is level with its target, or else against an edge or another
// box. It starts on a whole pixel, to stay sharp.
fn starts(target: F64, length: F64, room: F64, spans: [(F64, F64)]) -> List<F64> {
  beside = spans.flat_map(((start, extent)) => [(start - length).floor(), (start + extent).ceil()])
  beside + [(target - length / 2.0).round(), 0.0, (room - length).floor()]
}
