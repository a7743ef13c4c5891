// What the lift's panel says of a loose lot, and how it takes what's entered.
import test_tabs { open_tab }
import ./loading { Job }
import ./samples { balanced, tanker }
import ./screen {
  angle_shown, cautions, enter, figures, open_with, suggestion, too_far, too_far_once_landed,
  verdict,
}
import ./situation { Situation }
import ./stability { Limits }

with test_tabs

test "the heaviest lift follows the chosen angle and the chosen cargo" {
  tab = open_tab("/")
  expect suggestion(tab) == ["13,390 kg", "With any more, {too_far}"]
  tab.type("Lift from", "Rice")
  expect suggestion(tab) == ["9,448 kg", "With any more, {too_far}"]
  expect angle_shown(tab) == ["5.3° to starboard"]
  tab.type("Lift from", "Cement")
  enter(tab, "Heaviest lift within", "3")
  expect suggestion(tab) == ["8,315 kg", "With any more, {too_far}"]
}

test "lifting the suggestion takes her to the angle, and a kilogram more is refused" {
  tab = open_tab("/")
  tab.click("Lift it")
  expect tab.value("Weight to lift") == "13390" and angle_shown(tab) == ["5.0° to starboard"]
  expect verdict(tab) == ["Within your limits"] and cautions(tab) == []
  expect tab.is_visible("This lift stays within your limits all the way from the stow to the boat.")
  enter(tab, "Weight to lift", "13391")
  expect verdict(tab) == ["Past your 5.0° limit"]
  expect cautions(tab) == ["Don't lift this: {too_far}"]
}

test "the total weight is the same whatever is on the hook" {
  tab = open_tab("/")
  tab.type("Slide the weight", each("0", "1", "20001", "30000"))
  expect figures(tab)[0] == "817,680 kg"
}

test "a deep ship's suggestion keeps her freeboard, however wide the angle" {
  tab = open_tab("/")
  tab.click("Deep laden")
  enter(tab, "Heaviest lift within", "20")
  expect suggestion(tab)
    == ["10,710 kg", "With any more, her deck edge would be too low at full reach."]
  tab.click("Lift it")
  expect figures(tab)[3] == "0.30 m" and verdict(tab) == ["Within your limits"]
}

test "heavier lifts on a deep ship wet her deck and then capsize her" {
  tab = open_tab("/")
  tab.click("Deep laden")
  enter(tab, "Weight to lift", "13398")
  expect verdict(tab) == ["Freeboard under 0.30 m"]
  enter(tab, "Weight to lift", "23000")
  expect verdict(tab) == ["Deck edge under water"] and figures(tab)[3] == "−0.01 m"
  enter(tab, "Weight to lift", "30000")
  expect verdict(tab) == ["She capsizes"] and angle_shown(tab) == []
}

test "a lift that takes the last of her righting lever says so, and doesn't blame the angle" {
  limits = Limits { heel: 20, freeboard: 0.3, gm: 0.01 }
  tab = open_with(Situation { job: Job { ship: tanker, chosen: 1 }, limits, asked_kg: 9_323 })
  expect angle_shown(tab) == ["13.5° to starboard"]
  expect suggestion(tab)
    == ["9,323 kg", "With any more, she'd run out of righting lever and lurch over at full reach."]
  enter(tab, "Weight to lift", "9324")
  expect verdict(tab) == ["Past your 20.0° limit"]
}

test "a lift that's lighter than the suggestion is warned against if it can't be landed" {
  limits = Limits { heel: 20, freeboard: 0.3, gm: 0.15 }
  tab = open_with(Situation { job: Job { ship: balanced, chosen: 0 }, limits, asked_kg: 110_000 })
  expect suggestion(tab)[0] == "176,266 kg"
  expect cautions(tab) == ["Don't lift this: her deck edge would be too low once the boat has it."]
  enter(tab, "Weight to lift", each("60000", "170000"))
  expect cautions(tab) == []
}

test "her deck edge is called under water from the first kilogram that puts it there" {
  tab = open_tab("/")
  tab.click("Deep laden")
  enter(tab, "Weight to lift", "22534")
  expect verdict(tab) == ["Freeboard under 0.30 m"]
  enter(tab, "Weight to lift", "22535")
  expect verdict(tab) == ["Deck edge under water"]
}

test "with too much ballast to port, it's the landing that limits the lift" {
  tab = open_tab("/")
  tab.type("Fill of Port ballast", "80")
  expect suggestion(tab) == ["12,567 kg", "With any more, {too_far_once_landed}"]
}

test "the slider goes up to the crane's rating, or to all there is" {
  tab = open_tab("/")
  expect tab.attribute("Slide the weight", "max") == "30000"
  tab.click("Counterweight")
  expect tab.attribute("Slide the weight", "max") == "22000"
}

test "asking for more than is aboard lifts what there is, and says so" {
  tab = open_tab("/")
  tab.type("Lift from", "Timber")
  enter(tab, "Weight to lift", "50000")
  expect tab.value("Weight to lift") == "40000"
  expect cautions(tab) == [
    "There's only 40,000 kg of it aboard.",
    "Don't lift this: it's more than the crane is rated for.",
  ]
}

test "a weight that isn't whole kilograms changes nothing" {
  tab = open_tab("/")
  typed = each("12.5", "-1", "lots", "")
  enter(tab, "Weight to lift", typed)
  why = if typed == "-1" {
    "Enter 0 to 50,000,000 whole kilograms."
  } else {
    "Enter a whole number."
  }

  expect tab.is_visible("{why} It's still 10000.")
  expect angle_shown(tab) == ["3.7° to starboard"] and tab.value("Weight to lift") == "10000"
}

test "an angle that's out of range is turned down, with the reason" {
  tab = open_tab("/")
  enter(tab, "Heaviest lift within", "45")
  expect tab.is_visible("Enter 0.5 to 20 degrees. It's still 5.0.")
  expect tab.value("Heaviest lift within") == "5.0"
    and suggestion(tab) == ["13,390 kg", "With any more, {too_far}"]
}
