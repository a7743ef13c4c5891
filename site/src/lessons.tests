import test_tabs { BrowserTab, css, open_tab, role }
import ./screen { enter, verdict }

with test_tabs

fn budget(tab: BrowserTab) -> List<Text> { tab.texts(css(".budget dd:not(.bar), .budget .hint")) }

test "the hanging load's sums are from its stow to the tip, whatever step is shown" {
  tab = open_tab("/")
  tab.type("Stage of the lift", each("0", "200", "400"))
  expect tab.texts(css(".hanging dt, .hanging dd")) == [
    "G rises 10,000 × 8.80 m ÷ 817,680",
    "0.108 m",
    "G moves to starboard 10,000 × 6.90 m ÷ 817,680",
    "0.084 m",
  ]
}

test "each tank's loss is listed, and the wide one costs the most" {
  tab = open_tab("/")

  // 10 × 6.2³ ÷ 12 is 198.6 tonne-metres, and 1.025 × 12 × 1.3³ ÷ 12 is 2.25.
  expect tab.texts(css(".slosh dt, .slosh dd"))
    == ["Drinking water", "0.243 m", "Port ballast", "0.003 m", "Starboard ballast", "0.003 m"]
  expect tab.texts(css(".slosh .hint"))
    == ["If it were all frozen, she'd lean 3.1° instead of 3.7°."]
  tab.type("Fill of Drinking water", "100")
  for side in ["Port", "Starboard"] { tab.type("Fill of {side} ballast", "0") }
  expect tab.texts(css(".slosh .hint")) == ["No tank is slack, so she loses nothing."]
}

test "the losses come off her GM, in figures and in bars" {
  tab = open_tab("/")
  expect budget(tab) == [
    "1.673 m",
    "−0.108 m",
    "−0.248 m",
    "1.317 m",
    "By hand, tan θ is about G's offset ÷ GM, or 0.084 ÷ 1.317, which gives 3.7°. The hull's true shape gives 3.7°.",
  ]
  expect tab.attribute(css(".bar .liquid"), "style") == "margin-left: 78.7%; width: 14.8%;"

  // The two angles part as she leans further.
  enter(tab, "Weight to lift", "30000")
  expect budget(tab)[4].ends_with("which gives 12.9°. The hull's true shape gives 12.2°.")
}

test "the lessons give no angle for an unstable ship either" {
  tab = open_tab("/")
  tab.click("Top heavy")
  expect budget(tab) == [
    "0.418 m",
    "−0.232 m",
    "−0.208 m",
    "−0.022 m",
    "No GM is left, so there's no angle to work out.",
  ]
  expect tab.texts(css(".slosh .hint")) == ["If it were all frozen, she'd stay up."]
}

test "a ship that capsizes has some GM, and may or may not stay up with her liquids frozen" {
  tab = open_tab("/")
  tab.click("Deep laden")
  enter(tab, "Weight to lift", "30000")
  expect verdict(tab) == ["She capsizes"]
  expect tab.texts(css(".slosh .hint")) == ["If it were all frozen, she'd stay up."]
  expect budget(tab)[4] == "She has some GM, but G is too far out for her to come to rest."
  enter(tab, "Weight to lift", "40000")
  expect tab.texts(css(".slosh .hint")) == ["Even if it were all frozen, she wouldn't stay up."]
}

test "a sunk ship has no GM to account for" {
  tab = open_tab("/")
  tab.click(role(:tab, "Hull"))
  enter(tab, "Depth", "2")
  expect budget(tab) == ["She doesn't float, so she has no GM."]
}
