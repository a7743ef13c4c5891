// What the lift's panel says of a lot that comes in packs.
import test_tabs { open_tab, role }
import ./screen {
  angle_shown, cautions, enter, figures, open_counterweight, pack, send_the_boat, suggestion,
  too_far,
}

with test_tabs

test "cement is suggested in whole packs, which Undo and a reload keep track of" {
  tab = open_tab("/")
  pack(tab, "Cement", "1,000")
  thirteen: List<Text> = ["13,000 kg", "13 packs", "With a pack more, {too_far}"]
  expect suggestion(tab) == thirteen
  tab.click("Lift it")
  expect tab.value("Weight to lift") == "13000"
  expect angle_shown(tab) == ["4.8° to starboard"] and figures(tab)[0] == "817,680 kg"

  pack(tab, "Cement", "50")
  expect suggestion(tab) == ["13,350 kg", "267 packs", "With a pack more, {too_far}"]
  tab.click("Undo")
  expect suggestion(tab) == thirteen
  tab.reload()
  expect suggestion(tab) == thirteen
  tab.type("Lift from", "Rice")
  expect suggestion(tab) == ["9,448 kg", "With any more, {too_far}"]
}

test "there's no safe lift of a heavy pack until ballast is pumped" {
  tab = open_tab("/")
  pack(tab, "Cement", "14000")
  expect suggestion(tab) == ["No safe lift", "With one pack, {too_far}"]
  expect not tab.is_visible("Lift it")
  tab.click(role(:tab, "Tanks"))
  tab.type("Weight to pump", "5000")
  tab.click("Pump")
  expect suggestion(tab) == ["14,000 kg", "1 pack", "With a pack more, {too_far}"]
}

const over_rating = "it's more than the crane is rated for."

test "packs of timber stop at the crane's rating, but all of it may have odd kilograms" {
  tab = open_tab("/")
  tab.type("Lift from", "Timber")
  enter(tab, "Heaviest lift within", "15")
  pack(tab, "Timber", "7000")
  expect suggestion(tab) == ["28,000 kg", "4 packs", "With a pack more, {over_rating}"]

  tab.click(role(:tab, "Crane"))
  enter(tab, "Safe working load", "6999")
  expect suggestion(tab) == ["No safe lift", "With one pack, {over_rating}"]
  enter(tab, "Safe working load", "39999")
  expect suggestion(tab) == ["35,000 kg", "5 packs", "With all of it, {over_rating}"]
  enter(tab, "Safe working load", "50000")
  expect suggestion(tab) == ["40,000 kg", "5 packs and 5,000 kg", "That's all of it."]
  tab.click("Lift it")
  expect tab.value("Weight to lift") == "40000"

  pack(tab, "Timber", "8000")
  expect suggestion(tab) == ["40,000 kg", "5 packs", "That's all of it."]
  pack(tab, "Timber", "40001")
  expect suggestion(tab) == ["40,000 kg", "0 packs and 40,000 kg", "That's all of it."]
}

test "the reason is against all of the lot only if that's less than a pack more" {
  tab = open_counterweight()
  tab.click(role(:tab, "Cargo"))
  tab.click("One piece: Digger")
  pack(tab, "Digger", "11000")
  expect suggestion(tab) == ["11,000 kg", "1 pack", "With a pack more, {too_far}"]
  pack(tab, "Digger", "11001")
  expect suggestion(tab) == ["11,001 kg", "1 pack", "With all of it, {too_far}"]
  pack(tab, "Digger", "22000")
  expect suggestion(tab) == ["No safe lift", "With one pack, {too_far}"]
  pack(tab, "Digger", "22001")
  expect suggestion(tab) == ["No safe lift", "With all of it, {too_far}"]
}

test "a weight that's entered is lifted as it is, whole packs or not" {
  tab = open_tab("/")
  tab.click("Deep laden")
  pack(tab, "Cement", "1200")
  expect suggestion(tab)
    == ["9,600 kg", "8 packs", "With a pack more, her deck edge would be too low at full reach."]
  enter(tab, "Weight to lift", "10000")
  expect cautions(tab) == []
  send_the_boat(tab)
  expect tab.value("Weight of Cement") == "470000"
}

test "once part of a pack has gone ashore, what's left is counted afresh" {
  tab = open_tab("/")
  tab.type("Lift from", "Timber")
  enter(tab, "Heaviest lift within", "15")
  pack(tab, "Timber", "7000")
  tab.click(role(:tab, "Crane"))
  enter(tab, "Safe working load", "50000")
  enter(tab, "Weight to lift", "3000")
  send_the_boat(tab)
  expect figures(tab)[0] == "814,680 kg"
  expect suggestion(tab) == ["37,000 kg", "5 packs and 2,000 kg", "That's all of it."]
}

test "the digger ignores its weight per pack until it's unmarked" {
  tab = open_counterweight()
  pack(tab, "Digger", "1000")
  expect suggestion(tab) == ["No safe lift", "7,033 kg too heavy", "With all of it, {too_far}"]
  tab.click("One piece: Digger")
  expect suggestion(tab) == ["14,000 kg", "14 packs", "With a pack more, {too_far}"]

  tab.click("One piece: Digger")
  tab.click(role(:tab, "Tanks"))
  tab.type("Fill of Port ballast", "50")
  tab.type("Fill of Starboard ballast", "20")
  expect suggestion(tab) == ["22,000 kg", "That's all of it."]
}

test "a lot in packs that's gone, or out of the crane's reach, says so as a loose one does" {
  tab = open_tab("/")
  pack(tab, "Cement", "1000")
  (field, text, why) = each(
    ("Weight", "0", "There's none of this cargo left to lift."),
    ("Height", "10.7", "The crane's tip is no higher than this cargo."),
    ("Off centre", "4.51", "This cargo is stowed outside her starboard side."),
  )
  enter(tab, "{field} of Cement", text)
  expect suggestion(tab) == ["No safe lift", why]
}
