// What has to be seen whole, in windows of every size. They all need a real layout.
import test_tabs { BoundingBox, BrowserTab, css, open_tab, wait }
import ./screen { angle_shown, enter, figures, scroll_to }

with test_tabs

fn is_inside(inner: BoundingBox, outer: BoundingBox) -> Bool {
  inner.x >= outer.x - 0.5
    and inner.y >= outer.y - 0.5
    and inner.x + inner.width <= outer.x + outer.width + 0.5
    and inner.y + inner.height <= outer.y + outer.height + 0.5
}

const set_up = "Set up the next lift"

// Those of the things that every lift needs, and `control`, that are cut off or out of the window.
fn out_of_view(tab: BrowserTab, width: Int, height: Int, control: Str) -> List<Text> {
  window = BoundingBox { x: 0.0, y: 0.0, width: F64(width), height: F64(height) }
  (stage, picture) = (tab.bounding_box(css(".stage")), tab.bounding_box(css(".scene")))
  var missing = List<Text>()
  for (target, frame) in [
    (css(".ship"), picture),
    (css(".scene"), stage),
    (css(".angle, .peril"), stage),
    (Text("Play the lift"), stage),
    (Text("Send the boat ashore"), stage),
    (css(".figures :is(dt, dd)"), stage),
    (Text(control), window),
  ] {
    if not tab.bounding_boxes(target).all(box => is_inside(box, frame) and is_inside(box, window)) {
      missing.push(target)
    }
  }

  missing
}

fn open_sized(width: Int, height: Int) -> BrowserTab {
  tab = open_tab("/")
  tab.set_reduced_motion(true)
  tab.resize(width, height)
  tab
}

fn land_the_load(tab: BrowserTab) {
  tab.type("Stage of the lift", "400")
  wait(1s)
}

test "on a laptop, one lift follows another without scrolling" {
  set_time_limit(2m)
  (width, height) = each((1000, 600), (1366, 625), (1366, 657), (1536, 695), (1536, 730))
  tab = open_sized(width, height)
  tab.click(set_up)
  land_the_load(tab)
  scroll_to(tab, set_up, 300.0)
  expect out_of_view(tab, width, height, set_up) == []
  expect angle_shown(tab) == ["1.9° to port"] and figures(tab)[0] == "802,680 kg"

  place = tab.bounding_box(set_up)
  for button in ["Send the boat ashore", set_up] {
    tab.click(button)
    expect tab.bounding_box(set_up) == place
  }

  expect tab.texts(css(".totals dd"))[0] == "10"

  tab.click("Start over")
  enter(tab, "Load per boat", "2000")
  land_the_load(tab)
  scroll_to(tab, set_up, 300.0)
  expect tab.texts(css(".totals dd"))[0] == "80" and out_of_view(tab, width, height, set_up) == []
}
