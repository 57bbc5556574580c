test "a turn goes the short way, even across the top of the dial" {
  expect turn(350.0, 10.0) == 20.0
  expect turn(10.0, 350.0) == -20.0
  expect turn(90.0, 260.0) == 170.0
}

test "any angle is a bearing" {
  expect bearing(-90.0) == 270.0
  expect bearing(725.0) == 5.0
  expect bearing(-1e-20) == 0.0
}

test "bearings go clockwise from the top" {
  expect toward(0.0).distance_to(at(0.0, -1.0)) < 1e-9
  expect toward(90.0).distance_to(at(1.0, 0.0)) < 1e-9
  expect at(5.0, 5.0).bearing_to(at(0.0, 10.0)).is_near(225.0, 1e-9)
}

test "a ramp is level at both ends" {
  expect [0.0, 10.0, 15.0, 20.0, 99.0].map(x => ramp(x, 10.0, 20.0)) == [0.0, 0.0, 0.5, 1.0, 1.0]
}
