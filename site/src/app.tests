import test_tabs { css, open_tab, wait }
import ./screen { angle_shown, figures, open_with, suggestion, too_far, verdict }
import ./situation { Situation }
import ./timeline { Progress }

with test_tabs

test "the page opens with ten tonnes of cement swung out" {
  tab = open_tab("/")
  expect angle_shown(tab) == ["3.7° to starboard"]
  expect verdict(tab) == ["Within your limits"]
  expect figures(tab) == ["817,680 kg", "2.11 m", "1.32 m", "1.80 m"]
}

test "README.md's first lift goes as it says" {
  tab = open_tab("/")
  tab.set_frame_rate(4)
  expect tab.value("Heaviest lift within") == "5.0"
  expect suggestion(tab) == ["13,390 kg", "With any more, {too_far}"]
  tab.click("Lift it")
  expect angle_shown(tab) == ["5.0° to starboard"]
  tab.type("Fill of Drinking water", "100")
  expect suggestion(tab)[0] == "16,102 kg"

  tab.click("Lift it")
  tab.click("Play the lift")
  expect figures(tab)[0] == "845,580 kg"
  wait(30s)
  expect figures(tab)[0] == "829,478 kg"
  tab.click("Send the boat ashore")
  expect figures(tab)[0] == "829,478 kg" and tab.value("Stage of the lift") == "0"
}

test "an unstable ship gets a warning in place of an angle" {
  tab = open_tab("/")
  tab.click("Top heavy")
  expect angle_shown(tab) == [] and verdict(tab) == ["Unstable"]
  expect figures(tab) == ["977,680 kg", "2.52 m", "−0.02 m", "—"]
}

// Most of these ships are absurd, but every one of them can be entered.
test "any ship at any stage is shown with an angle or a warning, and real numbers" (
  any_situation: Situation,
  progress: Progress,
) {
  set_time_limit(3m)
  tab = open_with(any_situation)
  tab.type("Stage of the lift", "{progress}")
  expect tab.texts(css(".task b")) == ["Top heavy."]
  expect tab.count(css(".angle, .peril")) == 1 and tab.count(css(".scene, .cards > article")) == 6
  expect tab.count(css(`[d*="NaN"], [points*="NaN"], [transform*="NaN"]`)) == 0
  expect not tab.texts(css("dd, .ledger td + td, .formula")).any(figure => figure.contains("NaN"))
}

test "clicking and typing at random breaks nothing" {
  set_time_limit(3m)
  tab = open_tab("/")
  tab.set_frame_rate(4)
  tab.run_random_steps(100)
}
