import test_tabs { css }
import ./screen { angle_drawn, numbers_in, open_settled, settle }

with test_tabs

test "the ship is drawn at her angle and her draught" {
  expect numbers_in(open_settled(), ".ship", "transform") == [-3.65, 0.0, -2.11]
}

test "the load hangs plumb under the crane's tip" {
  tab = open_settled()

  // The tip is 8.5 m out and 8.59 m above the sea, turned by 3.649°.
  wire = numbers_in(tab, ".wire", "points")
  expect wire[..3] == [9.029, 8.031, 9.029]
  expect numbers_in(tab, ".load g", "transform")[0] == 9.029
}

test "a tank's liquid stays level, and so lies deeper on the low side" {
  // It's 0.55 m deep, and 3.1 m × tan 3.649° is 0.198 m.
  points = numbers_in(open_settled(), `[data-liquid="fresh_water"]`, "points")
  expect points[..2] == [-3.1, 0.352] and points[6..8] == [3.1, 0.748]
}

test "an unstable ship is drawn faded, with no lean to read an angle from" {
  tab = open_settled()
  expect tab.count(css(".faded")) == 0
  tab.click("Top heavy")
  settle()
  expect tab.count(css(".faded")) == 1 and angle_drawn(tab) == 0.0
}
