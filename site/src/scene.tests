import test_tabs { BrowserTab, css }
import ./screen { angle_drawn, enter, land_the_load, numbers_in, open_settled, settle, verdict }

with test_tabs

test "the ship is drawn at her angle and her draught" {
  expect numbers_in(open_settled(), ".ship", "transform") == [-3.65, 0.0, -2.11]
}

test "the load hangs plumb under the crane's tip" {
  tab = open_settled()

  // The tip is 8.5 m out and 8.59 m above the sea, turned by 3.650°.
  wire = numbers_in(tab, ".wire", "points")
  expect wire[..3] == [9.03, 8.031, 9.03]
  expect numbers_in(tab, ".load g", "transform")[0] == 9.03
}

test "cargo and tanks are drawn where they were entered" {
  tab = open_settled()
  expect numbers_in(tab, ".lot.chosen g", "transform")[..2] == [1.6, 1.9]
  tab.click("Edit Port ballast")
  tab.type("Liquid in Port ballast", "Diesel")
  enter(tab, "Floor above keel of Port ballast", "1")
  place = numbers_in(tab, `g:has(> [data-liquid="diesel"])`, "transform")
  expect place[0].is_near(-3.85, 1e-9) and place[1] == 1.0
}

test "a lot that's lifted whole is drawn on the hook and not in its stow" {
  tab = open_settled()
  tab.click("Counterweight")
  expect (tab.count(css(".lot .crate")), tab.count(css(".load .crate"))) == (3, 1)
  tab.type("Stage of the lift", "0")
  expect (tab.count(css(".lot .crate")), tab.count(css(".load .crate"))) == (4, 0)
}

test "a tank's liquid stays level, and so lies deeper on the low side" {
  // It's 0.55 m deep, and 3.1 m × tan 3.650° is 0.198 m.
  points = numbers_in(open_settled(), `[data-liquid="fresh_water"]`, "points")
  expect points[..2] == [-3.1, 0.352] and points[6..8] == [3.1, 0.748]
}

test "an unstable ship is drawn faded, with no lean to read an angle from" {
  tab = open_settled()
  expect tab.count(css(".faded")) == 0
  tab.click("Top heavy")
  settle()
  expect tab.count(css(".faded")) == 1 and angle_drawn(tab) == 0.0
}

// The pixels of G, B and M. A larger y is lower down.
fn centres(tab: BrowserTab) -> List<List<F64>> {
  ["gravity", "buoyancy", "metacentre"].map(name => numbers_in(tab, ".{name} .centre", "transform"))
}

test "at rest, B is straight below G, and M is GM above it" {
  tab = open_settled()
  [g, b, m] = centres(tab) else panic("there are three")
  pixels_to_a_metre = numbers_in(tab, "g:has(> .ship)", "transform")[2]
  expect b[0] == g[0] and b[1] > g[1]
  expect ((g[1] - m[1]) / pixels_to_a_metre).is_near(1.32, 0.01)
}

test "B is still straight below G when a deep tank's liquid has climbed its side" {
  tab = open_settled()
  tab.click("Edit Drinking water")
  for (field, text) in [("Length", "25"), ("Width", "8"), ("Height", "3")] {
    enter(tab, "{field} of Drinking water", text)
  }

  tab.type("Fill of Drinking water", "50")
  enter(tab, "Weight to lift", "26833")
  settle()
  expect angle_drawn(tab).is_near(17.8, 0.05) and verdict(tab) == ["Deck edge under water"]
  expect centres(tab)[1][0] == centres(tab)[0][0]
}

test "an unstable ship has G above M" {
  tab = open_settled()
  tab.click("Top heavy")
  settle()
  expect centres(tab)[0][1] < centres(tab)[2][1]
}

test "the load is marked at the tip for as long as it hangs, however low" {
  tab = open_settled()
  at_tip = numbers_in(tab, ".load-point circle", "cy")
  tab.type("Stage of the lift", "399")
  settle()
  expect tab.texts(css(".note")) == ["10,000 kg acts here"]
  expect numbers_in(tab, ".load-point circle", "cy") == at_tip
  land_the_load(tab)
  expect tab.texts(css(".note")) == []
}

test "the deck edge is ringed when it's too near the sea" {
  tab = open_settled()
  tab.click("Deep laden")
  expect tab.count(css(".deck-edge")) == 0
  enter(tab, "Weight to lift", "11000")
  expect numbers_in(tab, ".deck-edge", "cx")[0] > centres(tab)[0][0]

  // With the load back in its stow and ballast to port, the low side is the other one.
  tab.type("Stage of the lift", "0")
  tab.type("Fill of Port ballast", "100")
  expect numbers_in(tab, ".deck-edge", "cx")[0] < centres(tab)[0][0]
}
