import ./geometry { at, bearing }

const abeam = Wind { from: 0.0, knots: 9.0 }

test "as the wind goes round a boat that does nothing, the mate names each trouble" {
  (from, expected) = each(
    (0.0, Advice.drawing),
    (40.0, Advice.too_loose),
    (90.0, Advice.in_irons),
    (180.0, Advice.backed),
    (300.0, Advice.too_tight),
  )
  dhow = Boat(at(700.0, 450.0), 90.0, abeam)
  expect for_boat(dhow, Wind { from: bearing(from), knots: 9.0 }, 3.0) == expected
}

test "the mate warns of a bank only once the tide has made it a danger" {
  near_nyange = Boat(at(910.0, 510.0), 90.0, abeam)
  expect for_boat(near_nyange, abeam, 3.7) == :drawing
  expect for_boat(near_nyange, abeam, 2.7) == :surf_ahead
}

test "the mate calls back a boat at the edge of the picture" {
  expect for_boat(Boat(at(1484.0, 900.0), 90.0, abeam), abeam, 3.0) == :leaving
}

test "the mate takes water that's 0.72 m deep for surf only with five or six baskets" {
  baskets = each(2..=6)
  dhow = Boat(at(700.0, 450.0), 90.0, abeam, baskets: baskets)
  expect for_boat(dhow, abeam, 0.72) == if baskets >= 5 { :surf_ahead } else { :drawing }
}

test "a reply lasts three minutes, and gives way only to a danger that's new" {
  reply = Reply(:none_left, :backed, 600)
  expect reply.still_stands(:backed, 779) and not reply.still_stands(:backed, 780)
  expect reply.still_stands(:too_loose, 601) and not reply.still_stands(:surf_ahead, 601)
}
