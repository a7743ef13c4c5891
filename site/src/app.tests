import test_tabs { css, open_tab, role }
import ./screen { angle_shown, figures, verdict }

with test_tabs

test "the page opens with ten tonnes of cement swung out" {
  tab = open_tab("/")
  expect angle_shown(tab) == ["3.6° to starboard"]
  expect verdict(tab) == ["Within your limits"]
  expect figures(tab) == ["817,680 kg", "2.11 m", "1.32 m", "1.80 m"]
}

test "an unstable ship gets a warning in place of an angle" {
  tab = open_tab("/")
  tab.click("Top heavy")
  expect angle_shown(tab) == [] and verdict(tab) == ["Unstable"]
  expect figures(tab) == ["977,680 kg", "2.52 m", "−0.02 m", "—"]
}

test "it fits a phone, and the angle stays in view while a tank is filled" {
  tab = open_tab("/")
  tab.resize(360, 700)
  for part in ["Cargo", "Crane", "Hull", "Limits", "Tanks"] {
    tab.click(role(:tab, part))
    expect not tab.overflows_horizontally(css("html"))
  }

  tab.click("Edit Starboard ballast")
  expect 0.0 < tab.bounding_box(css(".angle")).y < 350.0
}
