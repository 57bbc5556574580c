import ./weight

const draft = weight.draft(weight.usual)
const deepest_draft = weight.draft(6)

test "the tide only falls, and never closes the deep channels" {
  minute = F64(each(0..210))
  expect tide(3.4, minute + 1.0) <= tide(3.4, minute)
  expect tide(3.4, minute) > deepest_draft
}

test "the ebb closes the passage beside Changuu, and then uncovers it" {
  bed = bed_height(at(365.0, 660.0))
  expect tide(3.4, 0.0) - bed > draft
  expect 0.0 < tide(3.4, 30.0) - bed < draft
  expect tide(3.4, 70.0) - bed < 0.0
}

test "the edge that's drawn for a level is where the shoal has that height" {
  bank = shoals[each(0..shoals.size)]
  angle = F64(each(0..21)) * 0.3
  level = each(0.1, 1.9)
  edge = bank.center + bank.foot(angle) * bank.share_above(level)
  expect bank.height_at(edge).is_near(level, 1e-9)
}

test "the edge that's drawn for the beach is where it has that height" {
  x = each(20.0, 400.0, 750.0, 1300.0)
  expect bed_height(at(x, beach_y(x, 1.5))).is_near(1.5, 1e-9)
}

test "a boat can reach the landing at low water" {
  expect low_water - bed_height(landing) > deepest_draft
}
