import test_tabs { BrowserTab, css, open_tab, role }
import ./screen {
  angle_shown, cautions, enter, numbers_in, send_the_boat, suggestion, too_far_at_pick_up, verdict,
}

with test_tabs

// Whether a pixel's x and y are those of a point, on axes that run over these ranges.
fn is_at(pixel: [F64], x: F64, y: F64, across: F64, up: (F64, F64)) -> Bool {
  pixel[0].is_near(46.0 + 418.0 * x / across, 0.1)
    and pixel[1].is_near(226.0 - 200.0 * (y - up.0) / (up.1 - up.0), 0.1)
}

fn ticks(tab: BrowserTab, selector: Str) -> Text { tab.texts(css(selector)).join(" ") }

test "the lean chart goes up to the crane's rating, and marks both lifts" {
  tab = open_tab("/")
  expect ticks(tab, ".lean-chart .across-tick") == "0 5 10 15 20 25 30"
  expect ticks(tab, ".lean-chart .up-tick") == "0 5 10 15"
  curve = numbers_in(tab, ".lean-chart .curve", "points")
  up = (0.0, 15.0)
  expect is_at(curve[20..], 5.0, 1.762, 30.0, up) and is_at(curve[120..], 30.0, 12.204, 30.0, up)
  expect is_at(numbers_in(tab, ".lean-chart .yours", "transform"), 10.0, 3.650, 30.0, up)
  expect is_at(numbers_in(tab, ".lean-chart .heaviest", "transform"), 13.39, 5.0, 30.0, up)
  expect tab.attribute(css(".mark path"), "d") == "M46 159.3H464"
}

test "the lever chart crosses zero where she rests, and shades where her deck edge is under" {
  tab = open_tab("/")
  expect ticks(tab, ".lever-chart .up-tick") == "−0.2 0.0 0.2 0.4 0.6 0.8"
  curve = numbers_in(tab, ".lever-chart .curve", "points")
  up = (-0.2, 0.8)
  for (degrees, lever) in [(0, -0.0844), (10, 0.1535), (30, 0.7354), (60, 0.1486)] {
    expect is_at(curve[2 * degrees..], F64(degrees), lever, 60.0, up)
  }

  expect is_at(numbers_in(tab, ".lever-chart .yours", "transform"), 3.650, 0.0, 60.0, up)
  expect tab.texts(css(".lever-chart g text")) == ["Deck edge under from 24.9°", "Rests at 3.7°"]
  expect numbers_in(tab, ".lever-chart .beyond rect", "x") == [219.5]
}

test "the lean chart shades the lifts that put her deck edge under" {
  tab = open_tab("/")
  expect tab.count(css(".lean-chart .beyond")) == 0
  tab.click("Deep laden")

  // By the wall-sided formula, it goes under at 22,535 kg.
  expect tab.texts(css(".lean-chart .beyond")) == ["Deck edge under, or worse"]
  expect numbers_in(tab, ".lean-chart .beyond rect", "x")
    == [(46.0 + 418.0 * 22.535 / 30.0).round_to(1)]
}

// The deep laden ship, with a crane that's rated for far more than she can bear.
fn open_with_a_strong_crane() -> BrowserTab {
  tab = open_tab("/")
  tab.click("Deep laden")
  tab.click(role(:tab, "Crane"))
  enter(tab, "Safe working load", "500000")
  tab
}

test "a lift that leaves her deck edge dry isn't shaded, however strong the crane" {
  tab = open_with_a_strong_crane()
  enter(tab, "Weight to lift", "20000")
  expect verdict(tab) == ["Freeboard under 0.30 m"]
  expect numbers_in(tab, ".lean-chart .yours", "transform")[0]
    < numbers_in(tab, ".lean-chart .beyond rect", "x")[0]
}

test "a lift that's suggested is charted, however strong the crane" {
  tab = open_with_a_strong_crane()
  enter(tab, "Reach past the side", "25")
  expect suggestion(tab)[0] == "2,778 kg"
  expect tab.texts(css(".lean-chart .heaviest")) == ["Heaviest"]
}

test "light lifts are shaded too, if they leave her port deck edge under" {
  tab = open_tab("/")
  tab.click("Deep laden")
  tab.type("Fill of Port ballast", "100")
  tab.type("Fill of Starboard ballast", "5")
  enter(tab, "Weight to lift", "1000")
  expect verdict(tab) == ["Deck edge under water"]
  expect tab.count(css(".lean-chart rect")) == 1
  expect numbers_in(tab, ".lean-chart rect", "x") == [46.0]
  expect numbers_in(tab, ".lean-chart .yours", "transform")[0]
    < 46.0 + numbers_in(tab, ".lean-chart rect", "width")[0]
}

test "neither chart gives an angle for an unstable lift" {
  tab = open_tab("/")
  tab.click("Top heavy")
  expect tab.texts(css(".lean-chart g text"))
    == ["Deck edge under, or worse", "Your limit", "Heaviest"]
  expect tab.count(css(".lever-chart svg")) == 0
}

test "there's no lean chart once the cargo has all gone" {
  tab = open_tab("/")
  tab.click("Counterweight")
  send_the_boat(tab)
  expect tab.is_visible("There's no lift to chart.")
}

test "there's no lean chart if she has no angle with an empty hook, though she has with the load" {
  tab = open_tab("/")
  tab.click(role(:tab, "Cargo"))
  enter(tab, "Off centre of Cement", "-1")
  enter(tab, "Off centre of Rice", "-4.5")
  tab.click(role(:tab, "Crane"))
  enter(tab, "Reach past the side", "25")
  tab.type("Lift from", "Roofing")
  enter(tab, "Weight to lift", "30000")
  expect angle_shown(tab) == ["1.0° to port"]
  expect cautions(tab) == ["Don't lift this: {too_far_at_pick_up}"]
  expect tab.texts(css(".lean-chart .no-chart")) == ["There's no lift to chart."]
}
