import random
import test_tabs { BrowserTab, css, role }
import ./screen { enter, gauges, open_phone, scroll_to, suggestion }

with test_tabs

// The point of a slider where its knob is at this `share` of its range.
fn along(tab: BrowserTab, slider: Str, share: F64) -> (F64, F64) {
  box = tab.bounding_box(slider)
  (8.0 + share * (box.width - 16.0), box.height / 2.0)
}

fn page_top(tab: BrowserTab) -> F64 { tab.bounding_box(css(".masthead")).y }

// Swipes straight up from its right end, its left end and its knob, which may only scroll the page.
fn swipe_up_from(tab: BrowserTab, slider: Str, knob: F64) {
  figure = tab.value(slider)
  for share in [1.0, 0.0, knob] {
    (x, y) = along(tab, slider, share)
    tab.finger_down(slider, x, y)
    before = page_top(tab)
    tab.finger_move(slider, x, y - 80.0)
    tab.finger_up()
    expect page_top(tab) < before and tab.value(slider) == figure
  }
}

const water = "Fill of Drinking water"

test "a swipe up from a slider only scrolls the page" {
  set_time_limit(2m)
  tab = open_phone()
  swipe_up_from(tab, water, 0.55)
  expect gauges(tab)[0] == "55% · 34,100 kg" and tab.value(water) == "55"
  swipe_up_from(tab, "Slide the weight", 1.0 / 3.0)
  tab.click(role(:tab, "Crane"))
  swipe_up_from(tab, "Slide the reach", 0.125)
  expect (tab.value("Reach past the side"), tab.value("Weight to lift")) == ("4.00", "10000")
  expect suggestion(tab)[0] == "13,390 kg" and tab.is_disabled("Undo")
  tab.reload()
  expect gauges(tab)[0] == "55% · 34,100 kg" and suggestion(tab)[0] == "13,390 kg"
}

test "a swipe leaves a pumped tank between two percents" {
  set_time_limit(2m)
  tab = open_phone()
  enter(tab, "Weight to pump", "5000")
  swipe_up_from(tab, "Fill of Port ballast", 0.45)
  expect gauges(tab)[1] == "45% · 21,790 kg" and suggestion(tab)[0] == "18,391 kg"
  tab.click("Undo")
  expect gauges(tab)[1..] == ["35% · 16,790 kg", "35% · 16,790 kg"]
}

test "a finger or the mouse moves a slider as it goes, and one Undo takes that back" {
  set_time_limit(2m)
  tab = open_phone()
  is_finger = each(true, false)
  (x, y) = along(tab, water, 0.55)
  if is_finger {
    tab.finger_down(water, x, y)
  } else {
    tab.point_at(water, x, y)
    tab.pointer_down()
  }

  for (share, gauge) in [(0.8, "80% · 49,600 kg"), (1.0, "100% · 62,000 kg")] {
    to = along(tab, water, share).0
    if is_finger { tab.finger_move(water, to, y) } else { tab.point_at(water, to, y) }
    expect gauges(tab)[0] == gauge
  }

  if is_finger { tab.finger_up() } else { tab.pointer_up() }
  expect suggestion(tab)[0] == "16,102 kg" and tab.value(water) == "100"
  tab.click("Undo")
  expect gauges(tab)[0] == "55% · 34,100 kg" and tab.is_disabled("Undo")
}

test "a tap, a click and a key each still set a slider after a swipe" {
  set_time_limit(2m)
  tab = open_phone()
  swipe_up_from(tab, water, 0.55)
  (use, gauge) =
    each(("tap", "50% · 31,000 kg"), ("click", "50% · 31,000 kg"), ("right", "56% · 34,720 kg"))
  match use {
    "tap" => tab.tap(water)
    "click" => tab.click(water)
    key => tab.press_in(water, key)
  }

  expect gauges(tab)[0] == gauge
  tab.click("Undo")
  expect gauges(tab)[0] == "55% · 34,100 kg" and tab.is_disabled("Undo")
}

// Every slider that shows with this part of the ship. One that's added has to be listed here.
fn sliders_with(tab: BrowserTab, part: Str) -> List<Text> {
  tab.click(role(:tab, part))
  own: List<Text> = match part {
    "Tanks" => [water, "Fill of Port ballast", "Fill of Starboard ballast"]
    "Crane" => ["Slide the reach", "Slide the tip's height"]
    else => []
  }

  sliders = own + ["Slide the weight", "Stage of the lift"]
  expect tab.count(css(`input[type="range"]`)) == sliders.size
  sliders
}

fn work_and_figures(tab: BrowserTab, sliders: [Text]) -> (Text?, Bool, List<Text>) {
  (tab.stored(:local, "work"), tab.is_disabled("Undo"), sliders.map(slider => tab.value(slider)))
}

// The browser alone decides which of these touches scroll.
test "no touch that scrolls the page changes anything, wherever it starts and however it wanders" {
  set_time_limit(6m)
  tab = open_phone()
  (seed, part) = each((1, "Tanks"), (2, "Cargo"), (3, "Crane"), (4, "Hull"), (5, "Limits"))
  sliders = sliders_with(tab, part)
  var dice = random.new(u32(seed)), scrolls = 0
  for slider in sliders {
    for _ in 0..5 {
      before = work_and_figures(tab, sliders)
      scroll_to(tab, slider, 500.0)
      (x, y) = along(tab, slider, dice.float())
      tab.finger_down(slider, x, y)
      (top, slider_top) = (page_top(tab), tab.bounding_box(slider).y)

      // It wobbles, sets off up or down at a slant, and may then turn along the slider.
      rise = if dice.below(2) == 0 { -60.0 } else { 60.0 }
      tab.finger_move(slider, x + 28.0 * dice.float() - 14.0, y)
      tab.finger_move(slider, x + 140.0 * dice.float() - 70.0, y + rise)
      tab.finger_move(slider, along(tab, slider, dice.float()).0, y + rise / 4.0)
      tab.finger_up()

      // A drag can shift one of these, as the words between them change. A scroll moves both.
      if page_top(tab) != top and tab.bounding_box(slider).y != slider_top {
        scrolls += 1
        expect work_and_figures(tab, sliders) == before
      }
    }
  }

  expect scrolls >= sliders.size
}

test "nor does a second finger that lands on a slider while the first is scrolling" {
  set_time_limit(2m)
  tab = open_phone()
  sliders = sliders_with(tab, "Tanks")
  before = work_and_figures(tab, sliders)
  tab.finger_down("Add a tank", 20.0, 20.0)
  tab.finger_move("Add a tank", 20.0, -40.0)
  (x, y) = along(tab, water, 1.0)
  tab.finger_down(water, x, y, finger: 2)
  tab.finger_move(water, x - 60.0, y, finger: 2)
  tab.finger_up(finger: 2)
  tab.finger_up()
  expect work_and_figures(tab, sliders) == before
}
