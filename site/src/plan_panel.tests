import test_tabs { BrowserTab, css, open_tab, role, wait }
import ./screen {
  angle_shown, cautions, enter, figures, gauges, loads, pack, send_the_boat, settle, suggestion,
  too_far, too_far_at_pick_up, totals,
}

with test_tabs

fn ending(tab: BrowserTab) -> List<Text> { tab.texts(css(".ending, .leftovers li")) }

// Its lift, any pumping, and her angle at full reach and once landed.
fn row(tab: BrowserTab, number: Int) -> List<Text> {
  tab.texts(css(".plan tbody tr:nth-of-type({number}) :is(.entry, .pumping)"))
}

fn order(tab: BrowserTab, lot: Str, kg: Str) {
  tab.click(role(:tab, "Cargo"))
  enter(tab, "To go ashore of {lot}", kg)
  tab.click(role(:tab, "Tanks"))
}

fn to_port(kg: Str) -> Text { "First pump {kg} kg from Starboard ballast to Port ballast." }
fn to_starboard(kg: Str) -> Text { "First pump {kg} kg from Port ballast to Starboard ballast." }

fn stops_with_cement_left(kg: Str, why: Str) -> List<Text> {
  [
    "The plan stops, since no next lift can be made.",
    "{kg} kg of Cement is left. On its next lift, without further pumping, {why}",
  ]
}

test "Island call's order takes eleven lifts and one pumping" {
  tab = open_tab("/")
  expect totals(tab) == ["11", "160,000 kg", "1,920 kg"]
    and ending(tab) == ["The plan fills the order."]
  expect row(tab, 1)
    == ["Lift 1: 15,000 kg of Cement", to_port("1,920"), "4.9° to starboard", "1.9° to port"]
  lots = [
    "Cement", "Cement", "Cement", "Rice", "Cement", "Rice", "Cement", "Rice", "Cement", "Rice",
  ]
  expect loads(tab)
    == List.filled_by(10, i => "Lift {i + 1}: 15,000 kg of {lots[i]}")
      + ["Lift 11: 10,000 kg of Cement"]
}

test "setting up a lift does its pumping and shows it stowed, and is one step for Undo" {
  tab = open_tab("/")
  tab.type("Lift from", "Timber")
  tab.click("Set up the next lift")
  expect gauges(tab)[1..] == ["39% · 18,710 kg", "31% · 14,870 kg"]
  expect ["Lift from", "Weight to lift", "Stage of the lift"].map(field => tab.value(field))
    == ["0", "15000", "0"]
  expect row(tab, 1) == ["Lift 1: 15,000 kg of Cement", "4.9° to starboard", "1.9° to port"]
  tab.click("Undo")
  expect gauges(tab)[1..] == ["35% · 16,790 kg", "35% · 16,790 kg"] and totals(tab)[2] == "1,920 kg"
  expect (tab.value("Lift from"), tab.value("Weight to lift")) == ("2", "10000")
}

test "a landed load is aboard until its boat is sent, so setting up again gives the same lift" {
  tab = open_tab("/")
  tab.click("Set up the next lift")
  tab.click("Landed")
  settle()
  expect figures(tab)[0] == "802,680 kg"

  tab.click("Set up the next lift")
  expect tab.value("Stage of the lift") == "0" and figures(tab)[0] == "817,680 kg"
  expect totals(tab)[0] == "11" and gauges(tab)[1] == "39% · 18,710 kg"
  tab.click("Undo")
  expect gauges(tab)[1..] == ["35% · 16,790 kg", "35% · 16,790 kg"] and tab.is_disabled("Undo")
}

test "each lift goes as its row says, until there's nothing to go ashore" {
  set_time_limit(2m)
  tab = open_tab("/")
  angles = tab.texts(css(".plan td + td .entry"))
  tab.click(role(:tab, "Cargo"))
  for done in 0..11 {
    expect tab.texts(css(".plan td + td .entry")) == angles[2 * done..]
    tab.click("Set up the next lift")
    for i, progress in ["200", "400"] {
      tab.type("Stage of the lift", progress)
      expect angle_shown(tab) == [angles[2 * done + i]] and cautions(tab) == []
    }

    tab.click("Send the boat ashore")
    if done == 0 {
      expect tab.value("To go ashore of Cement") == "85000" and loads(tab).size == 10
    }
  }

  expect figures(tab)[0] == "657,680 kg" and angle_shown(tab) == ["3.9° to port"]
  expect ending(tab) == ["There's nothing to go ashore."]
    and tab.is_disabled("Set up the next lift")
}

test "an order that can't be filled says what's left and why, and a reload keeps it" {
  tab = open_tab("/")
  order(tab, "Cement", "200000")
  order(tab, "Rice", "0")
  expect totals(tab) == ["9", "135,000 kg", "19,200 kg"]
    and row(tab, 2).size + row(tab, 3).size == 6
  expect tab.texts(css(".pumping"))
    == [to_port("1,920")]
      + ["1,440", "2,880", "3,360", "2,880", "3,360", "3,360"].map(kg => to_starboard(kg))
  expect ending(tab) == stops_with_cement_left("45,000", too_far_at_pick_up)

  tab.type("Pump from", "No tank")
  tab.type("Pump to", "No tank")
  expect totals(tab) == ["0", "0 kg", "0 kg"]
    and ending(tab) == stops_with_cement_left("180,000", too_far)
  expect tab.is_disabled("Set up the next lift")

  enter(tab, "Load per boat", "10000")
  tab.reload()
  expect totals(tab) == ["6", "60,000 kg", "0 kg"]
    and ending(tab)[1].starts_with("120,000 kg of Cement")
}

test "lots that are outside her side or as high as the tip are left, each with its own reason" {
  tab = open_tab("/")
  for (lot, kg) in [("Cement", "0"), ("Rice", "0"), ("Timber", "5000"), ("Roofing", "5000")] {
    order(tab, lot, kg)
  }

  tab.click(role(:tab, "Cargo"))
  for lot in ["Timber", "Roofing"] { enter(tab, "Weight of {lot}", "5000") }
  enter(tab, "Off centre of Timber", "4.51")
  enter(tab, "Height of Roofing", "10.70")
  expect loads(tab) == [] and tab.is_disabled("Set up the next lift")
  expect ending(tab) == [
    "The plan stops, since no next lift can be made.",
    "5,000 kg of Timber is left. On its next lift, without further pumping, it's stowed outside her starboard side.",
    "5,000 kg of Roofing is left. On its next lift, without further pumping, the crane's tip is no higher than the cargo.",
  ]
}

test "any order for the digger sends all of it, whatever the load per boat" {
  tab = open_tab("/")
  tab.click("Counterweight")
  expect ending(tab) == ["There's nothing to go ashore."]
  order(tab, "Digger", "1")
  expect totals(tab) == ["1", "22,000 kg", "7,200 kg"]
  expect row(tab, 1)
    == ["Lift 1: 22,000 kg of Digger", to_port("7,200"), "4.9° to starboard", "3.9° to port"]
  tab.click("Set up the next lift")
  send_the_boat(tab)
  expect figures(tab)[0] == "759,680 kg" and ending(tab) == ["There's nothing to go ashore."]
}

test "each boat takes whole packs, and the last of an order takes what's left" {
  tab = open_tab("/")
  pack(tab, "Cement", "1200")
  pack(tab, "Rice", "2000")
  expect totals(tab) == ["12", "160,000 kg", "1,440 kg"]
  expect tab.texts(css(".pumping")) == [to_port("1,440")] and row(tab, 1)[1] == to_port("1,440")
  (cement, rice) = ("14,400 kg of Cement", "14,000 kg of Rice")
  lifts = [
    cement, cement, cement, rice, cement, rice, cement, rice, cement, rice,
    "13,600 kg of Cement", "4,000 kg of Rice",
  ]
  expect loads(tab) == List.filled_by(12, i => "Lift {i + 1}: {lifts[i]}")
  tab.click("Set up the next lift")
  expect tab.value("Weight to lift") == "14400" and cautions(tab) == []
}

test "a boat takes one pack, even if that's more than its load" {
  tab = open_tab("/")
  pack(tab, "Cement", "10000")
  enter(tab, "Load per boat", "8000")
  expect totals(tab) == ["18", "160,000 kg", "0 kg"]
  lifts = loads(tab)
  expect lifts.count(lift => lift.ends_with(": 10,000 kg of Cement")) == 10
  expect lifts.count(lift => lift.ends_with(": 8,000 kg of Rice")) == 7
  expect lifts[17] == "Lift 18: 4,000 kg of Rice"
}

// The plan's own warning, and then each row's with its number.
fn warnings(tab: BrowserTab) -> List<Text> {
  var found = tab.texts(css(".plan > .overload"))
  for number in 1..=loads(tab).size {
    for warning in tab.texts(css(".plan tbody tr:nth-of-type({number}) .overload")) {
      found.push("{number}: {warning}")
    }
  }

  found
}

fn over_by(number: Int, kg: Str) -> Text { "{number}: {kg} kg over the load per boat." }

test "each pack that overloads a boat says by how much, and the plan counts them" {
  tab = open_tab("/")
  expect warnings(tab) == []
  pack(tab, "Cement", "14000")
  enter(tab, "Load per boat", "2000")
  wait(1s)
  expect totals(tab) == ["38", "160,000 kg", "22,080 kg"]
  expect warnings(tab)
    == [Text("7 lifts are over the load per boat.")]
      + List.filled_by(7, i => over_by(31 + i, "12,000"))

  pack(tab, "Cement", "10000")
  enter(tab, "Load per boat", "8000")
  found = warnings(tab)
  expect totals(tab)[0] == "18" and found[0] == "10 lifts are over the load per boat."
  expect found.size == 11
    and found[1..].all(row => row.ends_with(": 2,000 kg over the load per boat."))

  enter(tab, "Load per boat", "10000")
  expect totals(tab)[0] == "16" and warnings(tab) == []
}

test "a piece is over by as little as a kilogram, but not at just the load per boat" {
  tab = open_tab("/")
  tab.click("Counterweight")
  order(tab, "Digger", "1")
  one_is_over = Text("1 lift is over the load per boat.")
  expect warnings(tab) == [one_is_over, over_by(1, "7,000")]
  enter(tab, "Load per boat", "21999")
  expect warnings(tab) == [one_is_over, over_by(1, "1")]
  enter(tab, "Load per boat", "22000")
  expect warnings(tab) == [] and totals(tab) == ["1", "22,000 kg", "7,200 kg"]
}

test "a plan that stops short still counts the lifts that are over" {
  tab = open_tab("/")
  pack(tab, "Cement", "15000")
  order(tab, "Cement", "200000")
  order(tab, "Rice", "0")
  enter(tab, "Load per boat", "14000")
  expect ending(tab) == stops_with_cement_left("45,000", too_far_at_pick_up)
  expect warnings(tab)
    == [Text("9 lifts are over the load per boat.")]
      + List.filled_by(9, i => over_by(i + 1, "1,000"))
}

test "a plan stops at a pack that can't be lifted, with the reason against that pack" {
  tab = open_tab("/")
  pack(tab, "Cement", "30001")
  order(tab, "Rice", "0")
  expect ending(tab)[1..] == [
    "100,000 kg of Cement is left. On its next lift, without further pumping, it's more than the crane is rated for.",
  ]
}

test "a whole tank is pumped across, unless she lacks the GM while both are slack" {
  tab = open_tab("/")
  tab.click("Slack tanks")
  tab.click("Edit Coconut oil")
  tab.type("Liquid in Coconut oil", "Fresh water")
  tab.type("Fill of Coconut oil", "100")
  tab.type("Fill of Drinking water", "0")
  tab.type("Pump from", "Drinking water")
  tab.type("Pump to", "Coconut oil")
  order(tab, "Cement", "13500")
  expect totals(tab) == ["1", "13,500 kg", "61,600 kg"]
  expect row(tab, 1)[1] == "First pump 61,600 kg from Coconut oil to Drinking water."

  tab.click(role(:tab, "Limits"))
  enter(tab, "Least GM", "0.60")
  expect totals(tab)[0] == "0" and ending(tab) == stops_with_cement_left("13,500", too_far)
}

test "the plan stops at a hundred lifts, and the suggestion takes no notice" {
  tab = open_tab("/")
  enter(tab, "Load per boat", "99")
  expect tab.is_visible("Enter 100 to 500,000 whole kilograms. It's still 15000.")
  enter(tab, "Load per boat", "100")
  wait(1s)
  expect loads(tab) == List.filled_by(100, i => "Lift {i + 1}: 100 kg of Cement")
  expect ending(tab) == [
    "The plan stops at 100 lifts.",
    "90,000 kg of Cement is left.",
    "60,000 kg of Rice is left.",
  ]
  expect suggestion(tab)[0] == "13,390 kg"
}

test "an order that takes just a hundred lifts is filled" {
  tab = open_tab("/")
  enter(tab, "Load per boat", "1600")
  order(tab, "Cement", "80000")
  order(tab, "Rice", "80000")
  wait(1s)
  expect totals(tab)[..2] == ["100", "160,000 kg"] and ending(tab) == ["The plan fills the order."]
}

test "a long plan is never shown for earlier figures, and waits for a slider to rest" {
  tab = open_tab("/")
  enter(tab, "Load per boat", "100")
  wait(1s)
  expect row(tab, 1) == ["Lift 1: 100 kg of Cement", "0.0° upright", "0.0° upright"]
  tab.type("Slide the weight", "500")
  expect totals(tab)[0] == "100"

  // The next change comes before the worker has started, while it's busy, or after it has finished.
  tab.type("Fill of Port ballast", "40")
  wait(each(100ms, 155ms, 1s))
  tab.type("Fill of Port ballast", "60")
  wait(100ms)
  expect tab.is_visible("Working out the plan…") and totals(tab) == [] and loads(tab) == []
  wait(1s)
  expect row(tab, 1) == ["Lift 1: 100 kg of Cement", "2.2° to port", "2.3° to port"]
}

test "a lift that's set up before a long plan is ready goes by the present figures" {
  tab = open_tab("/")
  enter(tab, "Load per boat", "100")
  wait(1s)
  tab.click(role(:tab, "Cargo"))
  tab.click("Remove Timber")
  tab.click("Remove Roofing")
  enter(tab, "To go ashore of Rice", "150000")
  tab.click("Set up the next lift")
  expect (tab.value("Lift from"), tab.value("Weight to lift")) == ("1", "100")
}
