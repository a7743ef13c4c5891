import test_tabs { open_tab, role }
import ./screen { angle_shown, cautions, enter, figures, suggestion, verdict }

with test_tabs

test "every measure of the hull counts" {
  tab = open_tab("/")
  tab.click(role(:tab, "Hull"))
  enter(tab, "Length", "50")
  enter(tab, "Beam", "10")
  enter(tab, "Depth", "5")
  enter(tab, "Empty weight", "400,000")
  enter(tab, "Its centre above keel", "3.6")
  expect angle_shown(tab) == ["1.9° to starboard"]
  expect figures(tab) == ["907,680 kg", "1.77 m", "2.48 m", "3.06 m"]
}

test "the crane's reach and height count, whether they're typed or slid" {
  tab = open_tab("/")
  tab.click(role(:tab, "Crane"))
  if each(true, false) {
    enter(tab, "Reach past the side", "6")
    enter(tab, "Tip above the deck", "9")
  } else {
    tab.type("Slide the reach", "6")
    tab.type("Slide the tip's height", "9")
  }

  expect angle_shown(tab) == ["4.8° to starboard"] and figures(tab)[2] == "1.29 m"
}

test "the crane's rating caps the suggestion" {
  tab = open_tab("/")
  tab.click(role(:tab, "Crane"))
  enter(tab, "Safe working load", "9000")
  expect suggestion(tab) == ["9,000 kg", "That's as much as the crane is rated for."]
  expect verdict(tab) == ["Over the crane's rating"]
}

test "even the loosest limits keep the deck edge out of the water" {
  tab = open_tab("/")
  tab.click("Deep laden")
  tab.click(role(:tab, "Limits"))
  enter(tab, "Heaviest lift within", "20")
  enter(tab, "Least GM", "0.01")
  enter(tab, "Least freeboard", "0")
  expect suggestion(tab)[0] == "10,710 kg"
  enter(tab, "Least freeboard", "0.01")
  tab.click("Lift it")
  expect suggestion(tab)[0] == "22,161 kg" and figures(tab)[3] == "0.01 m"
}

test "a ship with less than the least GM gets no suggestion" {
  tab = open_tab("/")
  tab.click(role(:tab, "Limits"))
  expect tab.is_visible("Lift it")
  enter(tab, "Least GM", "1.5")
  expect suggestion(tab)
    == ["No safe lift", "Even with one kilogram, she'd have too little GM as it leaves the stow."]
  expect verdict(tab) == ["GM under 1.50 m"] and not tab.is_visible("Lift it")
}

test "a ship that's too heavy to float gets a warning and no figures" {
  tab = open_tab("/")
  tab.click(role(:tab, "Hull"))
  enter(tab, "Empty weight", "2000000")
  expect verdict(tab) == ["She sinks"] and angle_shown(tab) == []
  expect figures(tab) == ["2,507,680 kg", "—", "—", "—"] and suggestion(tab)[0] == "No safe lift"
}

test "tanks that a narrower hull leaves outside are pointed out" {
  tab = open_tab("/")
  tab.click(role(:tab, "Hull"))
  enter(tab, "Beam", "8.9")
  expect cautions(tab) == [
    "Port ballast is outside the hull, but is counted as you entered it.",
    "Starboard ballast is outside the hull, but is counted as you entered it.",
  ]
}

test "a wide, light hull lifts its bilge well within the angle" {
  tab = open_tab("/")
  tab.click(role(:tab, "Hull"))
  enter(tab, "Length", "100")
  enter(tab, "Beam", "20")
  tab.click(role(:tab, "Cargo"))
  enter(tab, "Weight of Rice", "500000")
  enter(tab, "Off centre of Rice", "-9")
  expect angle_shown(tab) == ["3.6° to port"] and verdict(tab) == ["Bilge out of the water"]
  expect cautions(tab)
    == ["Don't lift this: her bilge would lift out of the water as it leaves the stow."]
}
