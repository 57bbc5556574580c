const size = at(30.0, 40.0)
const picture = at(300.0, 200.0)

fn corners(targets: [Vector], taken: [Rect]) -> List<Vector> {
  for_boxes(targets, size, picture, taken).map(box => at(box.x, box.y))
}

test "a box lies against the edge by its target, or against what's in the way" {
  expect corners([at(0.0, 100.0), at(300.0, 200.0)], []) == [at(0.0, 80.0), at(270.0, 160.0)]
  banner = Rect { x: 10.0, y: 10.0, width: 280.0, height: 30.5 }
  expect corners([at(150.0, 0.0)], [banner]) == [at(135.0, 41.0)]
}

test "boxes that crowd each other still lie in their targets' order" {
  targets = [at(20.0, 0.0), at(10.0, 0.0), at(30.0, 0.0)]
  lid = Rect { x: 0.0, y: 40.0, width: 300.0, height: 160.0 }
  expect corners(targets, [lid]) == [at(35.0, 0.0), at(5.0, 0.0), at(65.0, 0.0)]
}

test "once the room has run out, there are no more boxes" {
  wall = Rect { x: 59.0, y: 0.0, width: 241.0, height: 200.0 }
  expect corners(List.filled(9, at(0.0, 0.0)), [wall]).size == 5
}
