// What the lift's panel says of a lot that's one piece.
import test_tabs { css, role }
import ./screen {
  angle_shown, cautions, enter, figures, land_the_load, open_counterweight, send_the_boat,
  suggestion, too_far, too_far_at_pick_up, too_far_once_landed,
}

with test_tabs

test "the digger is too heavy in one piece, and part of it is suggested only once it's unmarked" {
  tab = open_counterweight()
  expect suggestion(tab) == ["No safe lift", "7,033 kg too heavy", "With all of it, {too_far}"]
  expect not tab.is_visible("Lift it") and tab.value("Weight to lift") == "22000"
  expect tab.is_disabled("Weight to lift") and tab.is_disabled("Slide the weight")
  expect angle_shown(tab) == ["7.5° to starboard"] and figures(tab)[0] == "781,680 kg"

  tab.click(role(:tab, "Cargo"))
  tab.click("One piece: Digger")
  expect suggestion(tab) == ["14,967 kg", "With any more, {too_far}"]
  tab.click("Lift it")
  expect tab.value("Weight to lift") == "14967" and not tab.is_disabled("Weight to lift")

  // What was asked for while it was unmarked doesn't count once it's marked again.
  tab.click("One piece: Digger")
  expect tab.value("Weight to lift") == "22000" and angle_shown(tab) == ["7.5° to starboard"]
  expect tab.texts(css(".note")) == ["22,000 kg acts here"]
  send_the_boat(tab)
  expect tab.value("Weight of Digger") == "0"
}

test "with the right ballast, the digger is lifted and sent ashore whole" {
  tab = open_counterweight("50", "20")
  expect suggestion(tab) == ["22,000 kg", "That's all of it."]
  tab.click("Lift it")
  expect angle_shown(tab) == ["4.9° to starboard"] and cautions(tab) == []
  land_the_load(tab)
  expect angle_shown(tab) == ["3.9° to port"]
  tab.click("Send the boat ashore")
  expect figures(tab)[0] == "759,679 kg" and tab.value("Weight to lift") == "0"
  expect suggestion(tab) == ["No safe lift", "There's none of this cargo left to lift."]
}

test "with too much ballast to port, the digger is too heavy to land" {
  expect suggestion(open_counterweight("60", "10"))
    == ["No safe lift", "8,785 kg too heavy", "With all of it, {too_far_once_landed}"]
}

test "a piece isn't called too heavy if no part of it could go" {
  tab = open_counterweight("100", "0")
  expect suggestion(tab) == ["No safe lift", "With all of it, {too_far_at_pick_up}"]
  tab.click(role(:tab, "Cargo"))
  enter(tab, "Height of Digger", "10.7")
  expect suggestion(tab) == ["No safe lift", "The crane's tip is no higher than this cargo."]
  expect tab.value("Weight to lift") == "22000" and tab.is_visible("Nothing is being lifted.")
}

test "a piece that's over the crane's rating says so" {
  tab = open_counterweight("50", "20")
  tab.click(role(:tab, "Crane"))
  enter(tab, "Safe working load", "21999")
  expect suggestion(tab)
    == ["No safe lift", "1 kg too heavy", "In one piece, it's more than the crane is rated for."]
}

test "a piece that's lighter than what was last asked for brings no caution" {
  tab = open_counterweight()
  tab.click(role(:tab, "Cargo"))
  enter(tab, "Weight of Digger", "9000")
  expect tab.value("Weight to lift") == "9000" and cautions(tab) == []
  expect tab.is_visible("It's one piece, so all 9,000 kg goes at once.")
}
