// What has to be seen whole, or stay put, in windows of every size. They all need a real layout.
import random
import test_tabs { BoundingBox, BrowserTab, css, open_tab, role, wait }
import ./exercises { Exercise }
import ./screen {
  angle_shown, enter, figures, land_the_load, open_counterweight, open_phone, pack, scroll_to,
  totals,
}

with test_tabs

fn is_inside(inner: BoundingBox, outer: BoundingBox) -> Bool {
  inner.x >= outer.x - 0.5
    and inner.y >= outer.y - 0.5
    and inner.x + inner.width <= outer.x + outer.width + 0.5
    and inner.y + inner.height <= outer.y + outer.height + 0.5
}

const set_up = "Set up the next lift"

// Those of the things that every lift needs, and `control`, that are cut off or out of the window.
fn out_of_view(tab: BrowserTab, width: Int, height: Int, control: Str) -> List<Text> {
  window = BoundingBox { x: 0.0, y: 0.0, width: F64(width), height: F64(height) }
  (stage, picture) = (tab.bounding_box(css(".stage")), tab.bounding_box(css(".scene")))
  var missing = List<Text>()
  for (target, frame) in [
    (css(".ship"), picture),
    (css(".scene"), stage),
    (css(".angle, .peril"), stage),
    (Text("Play the lift"), stage),
    (Text("Send the boat ashore"), stage),
    (css(".figures :is(dt, dd)"), stage),
    (Text(control), window),
  ] {
    if not tab.bounding_boxes(target).all(box => is_inside(box, frame) and is_inside(box, window)) {
      missing.push(target)
    }
  }

  missing
}

fn open_sized(width: Int, height: Int) -> BrowserTab {
  tab = open_tab("/")
  tab.set_reduced_motion(true)
  tab.resize(width, height)
  tab
}

test "on a laptop, one lift follows another without scrolling" {
  set_time_limit(2m)
  (width, height) = each((1000, 600), (1366, 625), (1366, 657), (1536, 695), (1536, 730))
  tab = open_sized(width, height)
  tab.click(set_up)
  land_the_load(tab)
  wait(1s)
  scroll_to(tab, set_up, 300.0)
  expect out_of_view(tab, width, height, set_up) == []
  expect angle_shown(tab) == ["1.9° to port"] and figures(tab)[0] == "802,680 kg"

  place = tab.bounding_box(set_up)
  for button in ["Send the boat ashore", set_up] {
    tab.click(button)
    expect tab.bounding_box(set_up) == place
  }

  expect totals(tab)[0] == "10"

  tab.click("Start over")
  enter(tab, "Load per boat", "2000")
  land_the_load(tab)
  wait(1s)
  scroll_to(tab, set_up, 300.0)
  expect totals(tab)[0] == "80" and out_of_view(tab, width, height, set_up) == []
}

test "the ship stays put to the last lift of a call, with its button at the top of the window" {
  set_time_limit(2m)
  tab = open_sized(1366, 625)
  scroll_to(tab, set_up, 5.0)
  for _ in 0..11 {
    tab.click(set_up)
    land_the_load(tab)
    wait(1s)
    expect out_of_view(tab, 1366, 625, set_up) == [] and tab.bounding_box(set_up).y < 6.0
    tab.click("Send the boat ashore")
  }

  expect tab.is_visible("There's nothing to go ashore.")
}

// The exercises have tasks of different lengths, a warning in place of an angle, and no plan.
test "any window from 1,000 by 600 shows all that a lift needs, beside its button or any tank" {
  set_time_limit(5m)
  exercise = Exercise.all[each(0..Exercise.all.size)]
  var dice = random.new(u32(Int(exercise)))
  var sizes: List<(Int, Int)> = [(1000, 600), (2560, 600), (1000, 1400)]
  for _ in 0..4 { sizes.push((1000 + dice.below(600), 600 + dice.below(250))) }

  tab = open_sized(1000, 600)
  tab.click(exercise.title)
  if exercise is :top_heavy {
    tab.click(role(:tab, "Hull"))
    enter(tab, "Its centre above keel", "5")
    tab.click(role(:tab, "Tanks"))
  }

  land_the_load(tab)
  wait(1s)
  expect tab.is_visible(css(".peril")) == (exercise is :top_heavy)
  tanks = tab.texts(css(".gauge b"))
  for (width, height) in sizes {
    tab.resize(width, height)
    for control in [Text(set_up)] + tanks.map(tank => "Fill of {tank}") {
      scroll_to(tab, control, if control == set_up { F64(height) - 60.0 } else { 400.0 })
      expect (width, height, out_of_view(tab, width, height, control)) == (width, height, [])
    }

    // It's no use fitting if the picture is too small to read.
    expect tab.bounding_box(css(".scene")).height >= 200.0
  }
}

fn cut_off(tab: BrowserTab, fields: [Str]) -> List<Text> {
  fields.filter(field => tab.overflows_horizontally(field)).map(field => Text(field))
}

test "on a narrow phone, a lot, the hull and a tank show all of their figures" {
  set_time_limit(2m)
  tab = open_sized(320, 700)
  tab.click("Edit Port ballast")
  expect cut_off(tab, ["Length of Port ballast"]) == []

  tab.click(role(:tab, "Cargo"))
  rice = ["Weight of Rice", "Height of Rice", "Off centre of Rice"]
  expect rice.map(field => tab.value(field)) == ["180000", "1.90", "-1.60"]
  expect cut_off(tab, rice) == []
  for i, figure in ["50000000", "40", "-15"] { enter(tab, rice[i], figure) }
  expect cut_off(tab, rice) == []

  tab.click(role(:tab, "Hull"))
  expect cut_off(tab, ["Length"]) == []
  enter(tab, "Length", "200")
  expect cut_off(tab, ["Length"]) == []
}

// The longest figure that each field takes, with each part of the ship. The pump's field keeps its
// commas, and takes up to what the largest tank holds. A lot has to be below the tip to be lifted.
fn longest_figures(part: Str) -> List<(Str, Str)> {
  match part {
    "Tanks" => [
      ("Length of Port ballast", "60.00"),
      ("Width of Port ballast", "60.00"),
      ("Height of Port ballast", "60.00"),
      ("Floor above keel of Port ballast", "40.00"),
      ("Off centre of Port ballast", "-15.00"),
      ("Weight to pump", "221,400,000"),
    ]
    "Cargo" => [
      ("Weight of Cement", "50000000"),
      ("Height of Cement", "10.00"),
      ("Weight to lift", "50000000"),
      ("Off centre of Cement", "-15.00"),
      ("To go ashore of Cement", "50000000"),
      ("Weight per pack of Cement", "500000"),
    ]
    "Crane" => [
      ("Reach past the side", "25.00"),
      ("Tip above the deck", "25.00"),
      ("Safe working load", "500000"),
    ]
    "Hull" => [
      ("Length", "200.00"),
      ("Beam", "30.00"),
      ("Depth", "20.00"),
      ("Empty weight", "50000000"),
      ("Its centre above keel", "40.00"),
    ]
    else => [("Least freeboard", "5.00"), ("Least GM", "5.00")]
  }
}

test "from 320 px up, every field shows all of the longest figure that it takes" {
  set_time_limit(5m)
  tab = if each(true, false) { open_phone() } else { open_tab("/") }
  tab.set_reduced_motion(true)
  tab.click("Edit Port ballast")
  part = each("Tanks", "Cargo", "Crane", "Hull", "Limits")
  tab.click(role(:tab, part))
  if part == "Cargo" {
    for lot in ["Rice", "Timber", "Roofing"] { tab.click("Remove {lot}") }
  }

  // A field that's added has to be listed too.
  entries = longest_figures(part) + [("Heaviest lift within", "20.0"), ("Load per boat", "500000")]
  fields = Set.of(entries.map(entry => entry.0) + ["Weight to lift"])
  expect tab.count(css("input[inputmode]")) == fields.size

  for (field, figure) in entries {
    enter(tab, field, figure)
    expect tab.value(field) == figure
  }

  for width in [320, 335, 350, 360, 375, 390, 412, 440, 480, 575, 576, 991, 992, 1920] {
    tab.resize(width, 700)
    expect (width, cut_off(tab, entries.map(entry => entry.0))) == (width, [])
    expect not tab.overflows_horizontally(css(`html, [role="tablist"]`))
  }
}

test "it fits a phone, and the angle stays in view while a tank is filled" {
  tab = open_tab("/")
  tab.resize(360, 700)
  for part in ["Cargo", "Crane", "Hull", "Limits", "Tanks"] {
    tab.click(role(:tab, part))
    expect not tab.overflows_horizontally(css("html"))
  }

  tab.click("Edit Starboard ballast")
  expect 0.0 < tab.bounding_box(css(".angle")).y < 350.0
}

test "the plan fits a phone, even with long names" {
  set_time_limit(2m)
  tab = open_tab("/")
  tab.resize(320, 700)
  tab.click("Edit Port ballast")
  enter(tab, "Name of Port ballast", "W".repeat(30))
  tab.click(role(:tab, "Cargo"))
  enter(tab, "To go ashore of Cement", "200000")
  enter(tab, "Name of Cement", "M".repeat(30))
  tab.click(role(:tab, "Tanks"))
  for part in ["html", ".plan", ".plan .in-pane", ".pump"] {
    expect not tab.overflows_horizontally(css(part))
  }
}

test "a click isn't lost to the message that a half-entered field brings up" {
  (field, text) = each(
    ("Heaviest lift within", "0"),
    ("Heaviest lift within", "20"),
    ("Weight to lift", "200000"),
  )
  tab = open_tab("/")
  before = tab.bounding_box("Cargo")
  tab.type(field, text)
  tab.click("Cargo")
  expect tab.is_visible("Add cargo") and tab.bounding_box("Cargo") == before
}

test "the ballast's slider stays put as the digger's excess comes and goes" {
  tab = open_counterweight("35", "20")
  (width, height) = each((1280, 900), (360, 700))
  tab.resize(width, height)
  gaps = ["35", "50", "70", "100"].map(fill => {
    tab.type("Fill of Port ballast", fill)
    tab.bounding_box("Fill of Port ballast").y - tab.bounding_box(css(".lift-panel")).y
  })

  expect gaps.all(gap => gap == gaps[0])
}

test "the controls stay put as the packs come and go" {
  tab = open_tab("/")
  (width, height) = each((1280, 900), (360, 700))
  tab.resize(width, height)
  gaps = ["1", "2", "1000", "14000"].map(kg => {
    pack(tab, "Cement", kg)
    tab.bounding_box("Weight of Cement").y - tab.bounding_box(css(".lift-panel")).y
  })

  expect gaps.all(gap => gap == gaps[0])
}
