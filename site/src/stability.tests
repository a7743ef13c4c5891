import ./samples { hull, limits, loaded }

test "GM is KB + BM − KG, less the loss to slosh" {
  // At 2 m, KB is 1 m and BM is 10² ÷ (12 × 2) = 4.1667 m.
  expect buoyancy_moment(hull, 820_000) == 82_000_000
  expect waterplane_moment(hull) == 341_666_666
  expect stiffness(hull, Loading { ..loaded(820, 300), slosh: 1_000_000 }) == 176_666_666
}

test "she floats until her deck is level with the sea" {
  expect floats(hull, 1_639_999) and not floats(hull, 1_640_000)
}

test "a limit's slope is never steeper than its angle" {
  tenths = each(5..=200)
  slope = Limits { ..limits, heel: HeelLimit.units(tenths) }.slope()
  angle = (F64(slope) / 1e6).atan().to_degrees()
  expect F64(tenths) / 10.0 - 0.0001 < angle <= F64(tenths) / 10.0
}

test "the chosen angle is a limit on either side" {
  side = each(1, -1)

  // 820 t × 0.087488 × (2.1667 + 4.1667 × 0.087488² ÷ 2) = 156.581 tonne-metres.
  expect breach(hull, loaded(820, 300, side * 15_658_000), limits) is none
  expect breach(hull, loaded(820, 300, side * 15_659_000), limits) == some(:heel)
}

test "a deep ship runs out of freeboard before she reaches the angle" {
  // At 3.5 m she has 0.2 m to spare, which is a slope of 0.04. GM is 1.131 m and BM 2.381 m.
  expect breach(hull, loaded(1435, 300, 6_502_000), limits) is none
  expect breach(hull, loaded(1435, 300, 6_503_000), limits) == some(:deck_edge)
  expect breach(hull, loaded(1518, 300), limits) == some(:deck_edge)
  expect breach(hull, loaded(5000, 300), limits) == some(:deck_edge)
}

test "a light ship lifts her bilge before she reaches the angle" {
  // At 0.4 m that's a slope of 0.08. GM is 18.033 m and BM 20.833 m.
  expect breach(hull, loaded(164, 300, 23_747_000), limits) is none
  expect breach(hull, loaded(164, 300, 23_748_000), limits) == some(:bilge)
}

test "too small a GM is a breach even when she's upright" {
  expect breach(hull, loaded(820, 501), limits) is none
  expect breach(hull, loaded(820, 502), limits) == some(:stability)
}
