test "a wide canvas centers the bay, and a tall one shows more sky" {
  expect whole_bay(at(1000.0, 500.0)).place_at(at(500.0, 250.0)) == at(750.0, 500.0)
  expect whole_bay(at(750.0, 600.0)).corner == at(0.0, -200.0)
}

test "a phone always has the boat in view" (x: u8, y: u8) {
  boat = at((F64(x) * 6.0).clamp(16.0, 1484.0), (F64(y) * 4.0).clamp(16.0, 984.0))
  camera = following(each(at(390.0, 480.0), at(560.0, 330.0)), boat)
  offset = boat - camera.corner
  expect 0.0 < offset.x < camera.span.x and 0.0 < offset.y < camera.span.y
}
