// What the lift's panel and the verdict say when the crane is short of room.
import test_tabs { BrowserTab, open_tab, role }
import ./loading { Job }
import ./samples { loose_limits, short_reach }
import ./screen {
  angle_shown, cautions, enter, land_the_load, open_with, suggestion, too_far, too_far_once_landed,
  verdict,
}
import ./situation { Situation }

with test_tabs

// Island call, with another crane and another limit.
fn open_with_crane(reach: Str, height: Str, degrees: Str) -> BrowserTab {
  tab = open_tab("/")
  tab.click(role(:tab, "Crane"))
  enter(tab, "Reach past the side", reach)
  enter(tab, "Tip above the deck", height)
  enter(tab, "Heaviest lift within", degrees)
  tab
}

const too_near = "the crane's tip would be too near the sea at full reach."

test "a long, low crane's lift is limited by the sea, and a heavier one is warned against" {
  tab = open_with_crane("25", "2", "10")
  expect suggestion(tab) == ["4,351 kg", "With any more, {too_near}"]
  tab.click("Lift it")
  expect angle_shown(tab) == ["6.0° to starboard"] and verdict(tab) == ["Within your limits"]

  enter(tab, "Weight to lift", "7396")
  expect cautions(tab) == ["Don't lift this: {too_near}"]
  expect angle_shown(tab) == ["10.0° to starboard"] and verdict(tab) == ["Tip too near the sea"]
  for (progress, expected) in [
    ("199", "Within your limits"),
    ("399", "Tip too near the sea"),
    ("400", "Within your limits"),
  ] {
    tab.type("Stage of the lift", progress)
    expect verdict(tab) == [expected]
  }
}

test "the angle and the crane's rating are named ahead of the tip's nearness to the sea" {
  tab = open_with_crane("15", "1", "15")
  expect suggestion(tab) == ["6,918 kg", "With any more, {too_near}"]
  enter(tab, "Weight to lift", "17849")
  expect cautions(tab) == ["Don't lift this: {too_far}"]
  expect verdict(tab) == ["Past your 15.0° limit"]
  enter(tab, "Weight to lift", "17848")
  expect verdict(tab) == ["Tip too near the sea"]
  enter(tab, "Safe working load", "17000")
  expect cautions(tab) == ["Don't lift this: it's more than the crane is rated for."]
  expect verdict(tab) == ["Over the crane's rating"]
}

test "a list to port after landing mustn't bring the hook inside her side" {
  tab = open_with_crane("1", "12", "10")
  tab.type("Lift from", "Timber")
  expect suggestion(tab)
    == ["26,360 kg", "With any more, the hook wouldn't clear her side once the boat has it."]
  tab.click("Lift it")
  land_the_load(tab)
  expect angle_shown(tab) == ["3.5° to port"] and verdict(tab) == ["Within your limits"]

  enter(tab, "Weight to lift", "26361")
  expect cautions(tab)
    == ["Don't lift this: the hook wouldn't clear her side once the boat has it."]
  expect angle_shown(tab) == ["3.5° to port"] and verdict(tab) == ["Hook not clear of her side"]
  tab.type("Stage of the lift", "399")
  expect verdict(tab) == ["Within your limits"]

  // If landing it takes her past the angle too, that's what is named.
  enter(tab, "Heaviest lift within", "4")
  tab.click(role(:tab, "Tanks"))
  tab.type("Fill of Port ballast", "50")
  land_the_load(tab)
  expect cautions(tab) == ["Don't lift this: {too_far_once_landed}"]
  expect verdict(tab) == ["Past your 4.0° limit"]
}

test "there's no safe lift if the hook is over her own deck, which matters from full reach on" {
  job = Job { ship: short_reach, chosen: 0 }
  tab = open_with(Situation { job, limits: loose_limits, asked_kg: 1_000 })
  expect suggestion(tab)
    == ["No safe lift", "Even with one kilogram, the hook wouldn't clear her side at full reach."]
  expect cautions(tab) == ["Don't lift this: the hook wouldn't clear her side at full reach."]
  for progress in [0, 199, 200, 399, 400] {
    tab.type("Stage of the lift", "{progress}")
    expect verdict(tab)
      == [if progress < 200 { "Within your limits" } else { "Hook not clear of her side" }]
  }
}
