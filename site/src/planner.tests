import test_tabs { BrowserTab, css, open_tab, role }
import ./loading { Job }
import ./plan { Plan }
import ./samples { balanced, loose_limits, short_reach, tanker }
import ./screen {
  angle_shown, cautions, enter, figures, land_the_load, open_with, pack, send_the_boat, suggestion,
  too_far, too_far_at_pick_up, too_far_once_landed, verdict,
}
import ./stability { Limits }

with test_tabs

test "the heaviest lift follows the chosen angle and the chosen cargo" {
  tab = open_tab("/")
  expect suggestion(tab) == ["13,390 kg", "With any more, {too_far}"]
  tab.type("Lift from", "Rice")
  expect suggestion(tab) == ["9,448 kg", "With any more, {too_far}"]
  expect angle_shown(tab) == ["5.3° to starboard"]
  tab.type("Lift from", "Cement")
  enter(tab, "Heaviest lift within", "3")
  expect suggestion(tab) == ["8,315 kg", "With any more, {too_far}"]
}

test "lifting the suggestion takes her to the angle, and a kilogram more is refused" {
  tab = open_tab("/")
  tab.click("Lift it")
  expect tab.value("Weight to lift") == "13390" and angle_shown(tab) == ["5.0° to starboard"]
  expect verdict(tab) == ["Within your limits"] and cautions(tab) == []
  expect tab.is_visible("This lift stays within your limits all the way from the stow to the boat.")
  enter(tab, "Weight to lift", "13391")
  expect verdict(tab) == ["Past your 5.0° limit"]
  expect cautions(tab) == ["Don't lift this: {too_far}"]
}

test "the total weight is the same whatever is on the hook" {
  tab = open_tab("/")
  tab.type("Slide the weight", each("0", "1", "20001", "30000"))
  expect figures(tab)[0] == "817,680 kg"
}

test "a deep ship's suggestion keeps her freeboard, however wide the angle" {
  tab = open_tab("/")
  tab.click("Deep laden")
  enter(tab, "Heaviest lift within", "20")
  expect suggestion(tab)
    == ["10,710 kg", "With any more, her deck edge would be too low at full reach."]
  tab.click("Lift it")
  expect figures(tab)[3] == "0.30 m" and verdict(tab) == ["Within your limits"]
}

test "heavier lifts on a deep ship wet her deck and then capsize her" {
  tab = open_tab("/")
  tab.click("Deep laden")
  enter(tab, "Weight to lift", "13398")
  expect verdict(tab) == ["Freeboard under 0.30 m"]
  enter(tab, "Weight to lift", "23000")
  expect verdict(tab) == ["Deck edge under water"] and figures(tab)[3] == "−0.01 m"
  enter(tab, "Weight to lift", "30000")
  expect verdict(tab) == ["She capsizes"] and angle_shown(tab) == []
}

test "a lift that takes the last of her righting lever says so, and doesn't blame the angle" {
  limits = Limits { heel: 20, freeboard: 0.3, gm: 0.01 }
  tab = open_with(Plan { job: Job { ship: tanker, chosen: 1 }, limits, asked_kg: 9_323 })
  expect angle_shown(tab) == ["13.5° to starboard"]
  expect suggestion(tab)
    == ["9,323 kg", "With any more, she'd run out of righting lever and lurch over at full reach."]
  enter(tab, "Weight to lift", "9324")
  expect verdict(tab) == ["Past your 20.0° limit"]
}

test "a lift that's lighter than the suggestion is warned against if it can't be landed" {
  limits = Limits { heel: 20, freeboard: 0.3, gm: 0.15 }
  tab = open_with(Plan { job: Job { ship: balanced, chosen: 0 }, limits, asked_kg: 110_000 })
  expect suggestion(tab)[0] == "176,266 kg"
  expect cautions(tab) == ["Don't lift this: her deck edge would be too low once the boat has it."]
  enter(tab, "Weight to lift", each("60000", "170000"))
  expect cautions(tab) == []
}

test "her deck edge is called under water from the first kilogram that puts it there" {
  tab = open_tab("/")
  tab.click("Deep laden")
  enter(tab, "Weight to lift", "22534")
  expect verdict(tab) == ["Freeboard under 0.30 m"]
  enter(tab, "Weight to lift", "22535")
  expect verdict(tab) == ["Deck edge under water"]
}

test "with too much ballast to port, it's the landing that limits the lift" {
  tab = open_tab("/")
  tab.type("Fill of Port ballast", "80")
  expect suggestion(tab) == ["12,567 kg", "With any more, {too_far_once_landed}"]
}

// Island call, with another crane and another limit.
fn open_with_crane(reach: Str, height: Str, degrees: Str) -> BrowserTab {
  tab = open_tab("/")
  tab.click(role(:tab, "Crane"))
  enter(tab, "Reach past the side", reach)
  enter(tab, "Tip above the deck", height)
  enter(tab, "Heaviest lift within", degrees)
  tab
}

const too_near = "the crane's tip would be too near the sea at full reach."

test "a long, low crane's lift is limited by the sea, and a heavier one is warned against" {
  tab = open_with_crane("25", "2", "10")
  expect suggestion(tab) == ["4,351 kg", "With any more, {too_near}"]
  tab.click("Lift it")
  expect angle_shown(tab) == ["6.0° to starboard"] and verdict(tab) == ["Within your limits"]

  enter(tab, "Weight to lift", "7396")
  expect cautions(tab) == ["Don't lift this: {too_near}"]
  expect angle_shown(tab) == ["10.0° to starboard"] and verdict(tab) == ["Tip too near the sea"]
  for (progress, expected) in [
    ("199", "Within your limits"),
    ("399", "Tip too near the sea"),
    ("400", "Within your limits"),
  ] {
    tab.type("Stage of the lift", progress)
    expect verdict(tab) == [expected]
  }
}

test "the angle and the crane's rating are named ahead of the tip's nearness to the sea" {
  tab = open_with_crane("15", "1", "15")
  expect suggestion(tab) == ["6,918 kg", "With any more, {too_near}"]
  enter(tab, "Weight to lift", "17849")
  expect cautions(tab) == ["Don't lift this: {too_far}"]
  expect verdict(tab) == ["Past your 15.0° limit"]
  enter(tab, "Weight to lift", "17848")
  expect verdict(tab) == ["Tip too near the sea"]
  enter(tab, "Safe working load", "17000")
  expect cautions(tab) == ["Don't lift this: it's more than the crane is rated for."]
  expect verdict(tab) == ["Over the crane's rating"]
}

test "a list to port after landing mustn't bring the hook inside her side" {
  tab = open_with_crane("1", "12", "10")
  tab.type("Lift from", "Timber")
  expect suggestion(tab)
    == ["26,360 kg", "With any more, the hook wouldn't clear her side once the boat has it."]
  tab.click("Lift it")
  land_the_load(tab)
  expect angle_shown(tab) == ["3.5° to port"] and verdict(tab) == ["Within your limits"]

  enter(tab, "Weight to lift", "26361")
  expect cautions(tab)
    == ["Don't lift this: the hook wouldn't clear her side once the boat has it."]
  expect angle_shown(tab) == ["3.5° to port"] and verdict(tab) == ["Hook not clear of her side"]
  tab.type("Stage of the lift", "399")
  expect verdict(tab) == ["Within your limits"]

  // If landing it takes her past the angle too, that's what is named.
  enter(tab, "Heaviest lift within", "4")
  tab.click(role(:tab, "Tanks"))
  tab.type("Fill of Port ballast", "50")
  land_the_load(tab)
  expect cautions(tab) == ["Don't lift this: {too_far_once_landed}"]
  expect verdict(tab) == ["Past your 4.0° limit"]
}

test "there's no safe lift if the hook is over her own deck, which matters from full reach on" {
  job = Job { ship: short_reach, chosen: 0 }
  tab = open_with(Plan { job, limits: loose_limits, asked_kg: 1_000 })
  expect suggestion(tab)
    == ["No safe lift", "Even with one kilogram, the hook wouldn't clear her side at full reach."]
  expect cautions(tab) == ["Don't lift this: the hook wouldn't clear her side at full reach."]
  for progress in [0, 199, 200, 399, 400] {
    tab.type("Stage of the lift", "{progress}")
    expect verdict(tab)
      == [if progress < 200 { "Within your limits" } else { "Hook not clear of her side" }]
  }
}

test "the slider goes up to the crane's rating, or to all there is" {
  tab = open_tab("/")
  expect tab.attribute("Slide the weight", "max") == "30000"
  tab.click("Counterweight")
  expect tab.attribute("Slide the weight", "max") == "22000"
}

test "asking for more than is aboard lifts what there is, and says so" {
  tab = open_tab("/")
  tab.type("Lift from", "Timber")
  enter(tab, "Weight to lift", "50000")
  expect tab.value("Weight to lift") == "40000"
  expect cautions(tab) == [
    "There's only 40,000 kg of it aboard.",
    "Don't lift this: it's more than the crane is rated for.",
  ]
}

test "a weight that isn't whole kilograms changes nothing" {
  tab = open_tab("/")
  typed = each("12.5", "-1", "lots", "")
  enter(tab, "Weight to lift", typed)
  why = if typed == "-1" {
    "Enter 0 to 50,000,000 whole kilograms."
  } else {
    "Enter a whole number."
  }

  expect tab.is_visible("{why} It's still 10000.")
  expect angle_shown(tab) == ["3.7° to starboard"] and tab.value("Weight to lift") == "10000"
}

test "an angle that's out of range is turned down, with the reason" {
  tab = open_tab("/")
  enter(tab, "Heaviest lift within", "45")
  expect tab.is_visible("Enter 0.5 to 20 degrees. It's still 5.0.")
  expect tab.value("Heaviest lift within") == "5.0"
    and suggestion(tab) == ["13,390 kg", "With any more, {too_far}"]
}

test "a click isn't lost to the message that a half-entered field brings up" {
  (field, text) = each(
    ("Heaviest lift within", "0"),
    ("Heaviest lift within", "20"),
    ("Weight to lift", "200000"),
  )
  tab = open_tab("/")
  before = tab.bounding_box("Cargo")
  tab.type(field, text)
  tab.click("Cargo")
  expect tab.is_visible("Add cargo") and tab.bounding_box("Cargo") == before
}

fn open_counterweight(port_fill: Str = "35", starboard_fill: Str = "35") -> BrowserTab {
  tab = open_tab("/")
  tab.click("Counterweight")
  tab.type("Fill of Port ballast", port_fill)
  tab.type("Fill of Starboard ballast", starboard_fill)
  tab
}

test "the digger is too heavy in one piece, and part of it is offered only once it's unmarked" {
  tab = open_counterweight()
  expect suggestion(tab) == ["No safe lift", "7,033 kg too heavy", "With all of it, {too_far}"]
  expect not tab.is_visible("Lift it") and tab.value("Weight to lift") == "22000"
  expect tab.is_disabled("Weight to lift") and tab.is_disabled("Slide the weight")
  expect angle_shown(tab) == ["7.5° to starboard"] and figures(tab)[0] == "781,680 kg"

  tab.click(role(:tab, "Cargo"))
  tab.click("One piece: Digger")
  expect suggestion(tab) == ["14,967 kg", "With any more, {too_far}"]
  tab.click("Lift it")
  expect tab.value("Weight to lift") == "14967" and not tab.is_disabled("Weight to lift")

  // What was asked for while it was unmarked doesn't count once it's marked again.
  tab.click("One piece: Digger")
  expect tab.value("Weight to lift") == "22000" and angle_shown(tab) == ["7.5° to starboard"]
  expect tab.texts(css(".note")) == ["22,000 kg acts here"]
  send_the_boat(tab)
  expect tab.value("Weight of Digger") == "0"
}

test "with the right ballast, the digger is lifted and sent ashore whole" {
  tab = open_counterweight("50", "20")
  expect suggestion(tab) == ["22,000 kg", "That's all of it."]
  tab.click("Lift it")
  expect angle_shown(tab) == ["4.9° to starboard"] and cautions(tab) == []
  land_the_load(tab)
  expect angle_shown(tab) == ["3.9° to port"]
  tab.click("Send the boat ashore")
  expect figures(tab)[0] == "759,679 kg" and tab.value("Weight to lift") == "0"
  expect suggestion(tab) == ["No safe lift", "There's none of this cargo left to lift."]
}

test "with too much ballast to port, the digger is too heavy to land" {
  expect suggestion(open_counterweight("60", "10"))
    == ["No safe lift", "8,785 kg too heavy", "With all of it, {too_far_once_landed}"]
}

test "a piece isn't called too heavy if no part of it could go" {
  tab = open_counterweight("100", "0")
  expect suggestion(tab) == ["No safe lift", "With all of it, {too_far_at_pick_up}"]
  tab.click(role(:tab, "Cargo"))
  enter(tab, "Height of Digger", "10.7")
  expect suggestion(tab) == ["No safe lift", "The crane's tip is no higher than this cargo."]
  expect tab.value("Weight to lift") == "22000" and tab.is_visible("Nothing is being lifted.")
}

test "a piece that's over the crane's rating says so" {
  tab = open_counterweight("50", "20")
  tab.click(role(:tab, "Crane"))
  enter(tab, "Safe working load", "21999")
  expect suggestion(tab)
    == ["No safe lift", "1 kg too heavy", "In one piece, it's more than the crane is rated for."]
}

test "a piece that's lighter than what was last asked for brings no caution" {
  tab = open_counterweight()
  tab.click(role(:tab, "Cargo"))
  enter(tab, "Weight of Digger", "9000")
  expect tab.value("Weight to lift") == "9000" and cautions(tab) == []
  expect tab.is_visible("It's one piece, so all 9,000 kg goes at once.")
}

test "the ballast's slider stays put as the digger's excess comes and goes" {
  tab = open_counterweight("35", "20")
  (width, height) = each((1280, 900), (360, 700))
  tab.resize(width, height)
  gaps = ["35", "50", "70", "100"].map(fill => {
    tab.type("Fill of Port ballast", fill)
    tab.bounding_box("Fill of Port ballast").y - tab.bounding_box(css(".planner")).y
  })

  expect gaps.all(gap => gap == gaps[0])
}

test "cement is suggested in whole packs, which Undo and a reload keep track of" {
  tab = open_tab("/")
  pack(tab, "Cement", "1,000")
  thirteen: List<Text> = ["13,000 kg", "13 packs", "With a pack more, {too_far}"]
  expect suggestion(tab) == thirteen
  tab.click("Lift it")
  expect tab.value("Weight to lift") == "13000"
  expect angle_shown(tab) == ["4.8° to starboard"] and figures(tab)[0] == "817,680 kg"

  pack(tab, "Cement", "50")
  expect suggestion(tab) == ["13,350 kg", "267 packs", "With a pack more, {too_far}"]
  tab.click("Undo")
  expect suggestion(tab) == thirteen
  tab.reload()
  expect suggestion(tab) == thirteen
  tab.type("Lift from", "Rice")
  expect suggestion(tab) == ["9,448 kg", "With any more, {too_far}"]
}

test "there's no safe lift of a heavy pack until ballast is pumped" {
  tab = open_tab("/")
  pack(tab, "Cement", "14000")
  expect suggestion(tab) == ["No safe lift", "With one pack, {too_far}"]
  expect not tab.is_visible("Lift it")
  tab.click(role(:tab, "Tanks"))
  tab.type("Weight to pump", "5000")
  tab.click("Pump")
  expect suggestion(tab) == ["14,000 kg", "1 pack", "With a pack more, {too_far}"]
}

const over_rating = "it's more than the crane is rated for."

test "packs of timber stop at the crane's rating, but all of it may have odd kilograms" {
  tab = open_tab("/")
  tab.type("Lift from", "Timber")
  enter(tab, "Heaviest lift within", "15")
  pack(tab, "Timber", "7000")
  expect suggestion(tab) == ["28,000 kg", "4 packs", "With a pack more, {over_rating}"]

  tab.click(role(:tab, "Crane"))
  enter(tab, "Safe working load", "6999")
  expect suggestion(tab) == ["No safe lift", "With one pack, {over_rating}"]
  enter(tab, "Safe working load", "39999")
  expect suggestion(tab) == ["35,000 kg", "5 packs", "With all of it, {over_rating}"]
  enter(tab, "Safe working load", "50000")
  expect suggestion(tab) == ["40,000 kg", "5 packs and 5,000 kg", "That's all of it."]
  tab.click("Lift it")
  expect tab.value("Weight to lift") == "40000"

  pack(tab, "Timber", "8000")
  expect suggestion(tab) == ["40,000 kg", "5 packs", "That's all of it."]
  pack(tab, "Timber", "40001")
  expect suggestion(tab) == ["40,000 kg", "0 packs and 40,000 kg", "That's all of it."]
}

test "the reason is against all of the lot only if that's less than a pack more" {
  tab = open_counterweight()
  tab.click(role(:tab, "Cargo"))
  tab.click("One piece: Digger")
  pack(tab, "Digger", "11000")
  expect suggestion(tab) == ["11,000 kg", "1 pack", "With a pack more, {too_far}"]
  pack(tab, "Digger", "11001")
  expect suggestion(tab) == ["11,001 kg", "1 pack", "With all of it, {too_far}"]
  pack(tab, "Digger", "22000")
  expect suggestion(tab) == ["No safe lift", "With one pack, {too_far}"]
  pack(tab, "Digger", "22001")
  expect suggestion(tab) == ["No safe lift", "With all of it, {too_far}"]
}

test "a weight that's entered is lifted as it is, whole packs or not" {
  tab = open_tab("/")
  tab.click("Deep laden")
  pack(tab, "Cement", "1200")
  expect suggestion(tab)
    == ["9,600 kg", "8 packs", "With a pack more, her deck edge would be too low at full reach."]
  enter(tab, "Weight to lift", "10000")
  expect cautions(tab) == []
  send_the_boat(tab)
  expect tab.value("Weight of Cement") == "470000"
}

test "the digger ignores its weight per pack until it's unmarked" {
  tab = open_counterweight()
  pack(tab, "Digger", "1000")
  expect suggestion(tab) == ["No safe lift", "7,033 kg too heavy", "With all of it, {too_far}"]
  tab.click("One piece: Digger")
  expect suggestion(tab) == ["14,000 kg", "14 packs", "With a pack more, {too_far}"]

  tab.click("One piece: Digger")
  tab.click(role(:tab, "Tanks"))
  tab.type("Fill of Port ballast", "50")
  tab.type("Fill of Starboard ballast", "20")
  expect suggestion(tab) == ["22,000 kg", "That's all of it."]
}

test "a lot in packs that's gone, or out of the crane's reach, says so as a loose one does" {
  tab = open_tab("/")
  pack(tab, "Cement", "1000")
  (field, text, why) = each(
    ("Weight", "0", "There's none of this cargo left to lift."),
    ("Height", "10.7", "The crane's tip is no higher than this cargo."),
    ("Off centre", "4.51", "This cargo is stowed outside her starboard side."),
  )
  enter(tab, "{field} of Cement", text)
  expect suggestion(tab) == ["No safe lift", why]
}

test "the controls stay put as the packs come and go" {
  tab = open_tab("/")
  (width, height) = each((1280, 900), (360, 700))
  tab.resize(width, height)
  gaps = ["1", "2", "1000", "14000"].map(kg => {
    pack(tab, "Cement", kg)
    tab.bounding_box("Weight of Cement").y - tab.bounding_box(css(".planner")).y
  })

  expect gaps.all(gap => gap == gaps[0])
}
