import ./geometry { at, turn }

const pennant = Sign { place: at(0.0, 600.0), wind: Wind { from: 180.0, knots: 10.0 } }
const plume = Sign { place: at(0.0, 0.0), wind: Wind { from: 90.0, knots: 10.0 } }

test "with no smoke, the best guess anywhere is the pennant's wind" {
  guess = Signs { plumes: [], pennant }.guess(at(900.0, 0.0))
  expect guess.from.is_near(180.0, 1e-6) and guess.knots.is_near(10.0, 1e-6)
}

test "a plume decides the guess near its grill, and the pennant near the boat" {
  signs = Signs { plumes: [plume], pennant }
  expect turn(signs.guess(at(0.0, 50.0)).from, 90.0).abs() < 1.0
  expect turn(signs.guess(at(0.0, 550.0)).from, 180.0).abs() < 1.0
}

test "halfway between signs that disagree, the guess is between them, and lighter" {
  guess = Signs { plumes: [plume], pennant }.guess(at(0.0, 300.0))
  expect guess.from.is_near(135.0, 1e-6) and guess.knots.is_near(8.54, 0.01)
}
