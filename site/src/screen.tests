// Ways to open, read and work the page, for any helper that two files of page tests need. The
// figures that those expect were worked out apart from this program, by clipping the hull's outline
// as a polygon.
import json
import test_tabs { BrowserTab, css, open_blank_tab, open_tab, role, wait }
import ./situation { Situation }
import ./timeline { Step }

// How the page ends a sentence against a lift that takes her past the angle, at each stage.
pub const too_far = "she'd lean past your angle at full reach."
pub const too_far_at_pick_up = "she'd lean past your angle as it leaves the stow."
pub const too_far_once_landed = "she'd lean past your angle once the boat has it."

pub fn angle_shown(tab: BrowserTab) -> List<Text> { tab.texts(css(".angle")) }
pub fn verdict(tab: BrowserTab) -> List<Text> { tab.texts(css(".verdict, .peril h2")) }

// The total weight, the draught, GM and the freeboard.
pub fn figures(tab: BrowserTab) -> List<Text> { tab.texts(css(".figures dd")) }

// The numbers in an attribute of the drawing, such as a transform or a list of points.
pub fn numbers_in(tab: BrowserTab, selector: Str, name: Str) -> List<F64> {
  var text = tab.attribute(css(selector), name) else panic("{selector} has no {name}")
  for mark in ["(", ")", ","] { text = text.replace(mark, " ") }
  text.words().list().filter_map(word => word.to_float())
}

// SVG turns the other way, so this is minus the angle in the ship's transform.
pub fn angle_drawn(tab: BrowserTab) -> F64 { -numbers_in(tab, ".ship", "transform")[0] }

// The heaviest lift, its packs or how much too heavy a piece is, and why it's no heavier.
pub fn suggestion(tab: BrowserTab) -> List<Text> {
  tab.texts(css(".answer output, .packs, .excess, .reason"))
}

// Each tank's percent and weight.
pub fn gauges(tab: BrowserTab) -> List<Text> { tab.texts(css(".gauge span")) }

pub fn cautions(tab: BrowserTab) -> List<Text> { tab.texts(css(".caution")) }

// The plan's number of lifts, and the weights that it lands and pumps.
pub fn totals(tab: BrowserTab) -> List<Text> { tab.texts(css(".totals dd")) }

// What each row of the plan lifts.
pub fn loads(tab: BrowserTab) -> List<Text> { tab.texts(css(".plan td:first-child .entry")) }

pub fn enter(tab: BrowserTab, field: Str, text: Str) {
  tab.type(field, text)
  tab.press_in(field, "enter")
}

pub fn pack(tab: BrowserTab, lot: Str, kg: Str) {
  tab.click(role(:tab, "Cargo"))
  enter(tab, "Weight per pack of {lot}", kg)
}

pub fn land_the_load(tab: BrowserTab) { tab.type("Stage of the lift", "{Step.landed.progress}") }

pub fn send_the_boat(tab: BrowserTab) {
  land_the_load(tab)
  tab.click("Send the boat ashore")
}

// Scrolls until the target's top is `y` down the window, or as near as the page allows.
pub fn scroll_to(tab: BrowserTab, target: Str, y: F64) {
  tab.scroll_by(css("html"), 0.0, tab.bounding_box(target).y - y)
}

// Waits for the crane to stop and the ship to come to rest.
pub fn settle() { wait(10s) }

pub fn open_settled() -> BrowserTab {
  tab = open_tab("/")
  settle()
  tab
}

pub fn open_phone() -> BrowserTab {
  tab = open_blank_tab()
  tab.add_touch_screen()
  tab.resize(390, 844)
  tab.visit("/")
  tab
}

pub fn open_counterweight(port_fill: Str = "35", starboard_fill: Str = "35") -> BrowserTab {
  tab = open_tab("/")
  tab.click("Counterweight")
  tab.type("Fill of Port ballast", port_fill)
  tab.type("Fill of Starboard ballast", starboard_fill)
  tab
}

pub fn open_with(situation: Situation) -> BrowserTab {
  tab = open_tab("/")
  tab.store(:local, "work", json.fill(`{"exercise": "top_heavy", "plan": ?}`, situation))
  tab
}
