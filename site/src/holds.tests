import test_tabs { BrowserTab, css, open_tab, role }
import ./exercises { Exercise }
import ./screen {
  angle_shown, cautions, enter, figures, gauges, send_the_boat, suggestion, too_far,
}

with test_tabs

fn open_cargo() -> BrowserTab {
  tab = open_tab("/")
  tab.click(role(:tab, "Cargo"))
  tab
}

fn lifted_from(tab: BrowserTab) -> Text {
  tab.texts(css(".lift option"))[tab.value("Lift from").to_int() else panic("it's a position")]
}

test "a lot's weight, height and offset all count" {
  tab = open_cargo()
  enter(tab, "Weight of Rice", "150000")
  enter(tab, "Height of Rice", "2.5")
  enter(tab, "Off centre of Rice", "-2.6")
  expect angle_shown(tab) == ["1.9° to port"]
  expect figures(tab) == ["787,680 kg", "2.03 m", "1.25 m", "2.02 m"]
}

test "the crane keeps to its lot when others go, and the last lot can't be removed" {
  tab = open_cargo()
  tab.type("Lift from", "Timber")
  tab.click("Remove Cement")
  tab.click("Remove Roofing")
  expect lifted_from(tab) == "Timber" and figures(tab)[0] == "597,680 kg"
  tab.click("Remove Timber")
  expect lifted_from(tab) == "Rice" and tab.is_disabled("Remove Rice")
}

test "new cargo gets a name of its own, which can be changed but not blanked" {
  tab = open_cargo()
  tab.click("Add cargo")
  tab.click("Remove Rice")
  tab.click("Add cargo")
  enter(tab, "Name of Cargo 5", " Copra ")
  enter(tab, "Name of Cargo 6", "  ")
  expect tab.texts(css(".lift option")) == ["Cement", "Timber", "Roofing", "Copra", "Cargo 6"]
  expect tab.value("Name of Cargo 6") == "Cargo 6" and figures(tab)[0] == "657,680 kg"
}

test "any lot can be marked as one piece, which changes no weight, and a new one isn't marked" {
  tab = open_cargo()
  tab.click("Add cargo")
  (names, before) = (["Cement", "Rice", "Timber", "Roofing", "Cargo 5"], figures(tab))
  expect names.filter(name => tab.is_checked("One piece: {name}")) == []
  tab.click("One piece: Rice")
  expect names.filter(name => tab.is_checked("One piece: {name}")) == ["Rice"]
  expect figures(tab) == before
}

test "every exercise's lots start loose, and so does a new one" {
  exercise = Exercise.all[each(0..Exercise.all.size)]
  tab = open_cargo()
  tab.click(exercise.title)
  tab.click("Add cargo")
  expect tab.texts(css(".lift option")).map(name => tab.value("Weight per pack of {name}"))
    == List.filled(exercise.situation().job.ship.lots.size + 1, Text("1"))
}

test "a weight per pack is from 1 to 500,000 whole kilograms, and any other changes nothing" {
  tab = open_cargo()
  (typed, why) = each(
    ("0", "Enter 1 to 500,000 whole kilograms."),
    ("1.5", "Enter a whole number."),
    ("500,001", "Enter 1 to 500,000 whole kilograms."),
  )
  enter(tab, "Weight per pack of Cement", typed)
  expect tab.is_visible("{why} It's still 1.") and tab.is_disabled("Undo")
  expect suggestion(tab) == ["13,390 kg", "With any more, {too_far}"]
  enter(tab, "Weight per pack of Cement", "500,000")
  expect ["Cement", "Rice"].map(name => tab.value("Weight per pack of {name}")) == ["500000", "1"]
}

test "every boat takes its load off that lot's order, down to 0" {
  tab = open_cargo()
  enter(tab, "To go ashore of Cement", "12000")
  for left in ["2000", "0"] {
    send_the_boat(tab)
    expect (tab.value("To go ashore of Cement"), tab.value("To go ashore of Rice"))
      == (left, "60000")
  }

  expect tab.value("Weight of Cement") == "160000"
}

test "a refused entry doesn't pass to the next lot when its own is removed" {
  tab = open_cargo()
  enter(tab, "Weight of Cement", "heavy")
  tab.click("Remove Cement")
  expect tab.value("Weight of Rice") == "180000"
}

test "cargo that's above the crane's tip can't be lifted" {
  tab = open_cargo()
  enter(tab, "Weight of Cement", "20000")
  enter(tab, "Height of Cement", "10.7")
  expect suggestion(tab) == ["No safe lift", "The crane's tip is no higher than this cargo."]
  expect tab.is_visible("There's nothing on the hook.")
}

test "cargo that's outside her starboard side isn't suggested, but cargo outside her port side is" {
  tab = open_cargo()
  enter(tab, "Weight of Timber", "5000")
  enter(tab, "Weight of Roofing", "5000")
  tab.type("Lift from", "Timber")
  for offset in ["4.5", "-4.51"] {
    enter(tab, "Off centre of Timber", offset)
    expect suggestion(tab) == ["5,000 kg", "That's all of it."]
  }

  enter(tab, "Off centre of Timber", "4.51")
  expect suggestion(tab) == ["No safe lift", "This cargo is stowed outside her starboard side."]
  expect cautions(tab).has("Don't lift this: it's stowed outside her starboard side.")
  tab.type("Lift from", "Roofing")
  expect suggestion(tab) == ["5,000 kg", "That's all of it."]
}

test "a lot is pointed out from the first centimetre that's outside the hull, and still counts" {
  tab = open_cargo()
  enter(tab, "Off centre of Roofing", "-4.50")
  expect cautions(tab) == [] and suggestion(tab)[0] == "21,734 kg"
  enter(tab, "Off centre of Roofing", "-4.51")
  expect suggestion(tab)[0] == "21,786 kg"
  expect cautions(tab) == ["Roofing is outside the hull, but is counted as you entered it."]
}

test "filling a tank right up stops its slosh" {
  tab = open_tab("/")
  tab.type("Fill of Drinking water", "100")
  expect gauges(tab)[0] == "100% · 62,000 kg"
  expect angle_shown(tab) == ["3.0° to starboard"] and figures(tab)[2] == "1.55 m"
}

test "every measure of a tank counts, and each bay is drawn" {
  tab = open_tab("/")
  tab.click("Edit Drinking water")
  for (field, text) in [
    ("Length", "14"), ("Width", "5"), ("Height", "2"), ("Floor above keel", ".5"),
    ("Off centre", "-.5"),
  ] {
    enter(tab, "{field} of Drinking water", text)
  }

  tab.type("Liquid in Drinking water", "Diesel")
  tab.type("Bays of Drinking water", "2 bays")
  expect angle_shown(tab) == ["1.7° to starboard"]
  expect figures(tab) == ["849,030 kg", "2.19 m", "1.48 m", "1.88 m"]
  expect tab.count(css(`[data-liquid="diesel"]`)) == 2
}

test "all her tanks can be removed, and one added" {
  tab = open_tab("/")
  for name in ["Port ballast", "Drinking water", "Starboard ballast"] {
    tab.click("Edit {name}")
    tab.click("Remove {name}")
  }

  expect tab.is_visible("She has no tanks, so nothing sloshes.")
  expect figures(tab) == ["750,000 kg", "1.94 m", "1.56 m", "2.00 m"]
  tab.click("Add a tank")
  expect tab.texts(css(".gauge b, .gauge span")) == ["Tank 1", "50% · 10,200 kg"]
}
