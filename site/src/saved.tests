import test_tabs { css, open_tab, role }
import ./screen { angle_shown, enter, figures, gauges, loads, settle, suggestion, too_far, totals }

with test_tabs

test "the trainee's work is still there after a reload" {
  tab = open_tab("/")
  tab.click("Deep laden")
  enter(tab, "Weight to lift", "20000")
  tab.reload()
  expect angle_shown(tab) == ["6.0° to starboard"]
  expect tab.texts(css(`.exercises [aria-pressed="true"], .task b`))
    == ["Deep laden", "Deep laden."]
}

test "a ship that was entered is still there after a look at another exercise, and a reload" {
  tab = open_tab("/")
  tab.click(role(:tab, "Hull"))
  enter(tab, "Empty weight", "400000")
  tab.click("Island call")
  tab.click("Top heavy")
  tab.reload()
  tab.click("Island call")
  expect figures(tab)[0] == "907,680 kg"
}

type Tonnes = Int where 1 <= it <= 20
type Move = choose(Exercise) | lift(Tonnes) | reload
type Moves = List<Move> where it.size <= 8

test "each exercise keeps what was last entered in it, wherever the trainee goes" (moves: Moves) {
  set_time_limit(5m)
  tab = open_tab("/")
  var current = Exercise.island_call
  var entered = Map.of(Exercise.all, exercise => (exercise, exercise.situation().asked_kg))
  for move in moves + [Move.choose(:island_call)] {
    match move {
      :choose(exercise) => {
        tab.click(exercise.title)
        current = exercise
      }
      :lift(tonnes) => {
        // The digger is one piece, so its weight can't be entered until the mark is cleared.
        if tab.is_disabled("Weight to lift") {
          tab.click(role(:tab, "Cargo"))
          tab.click("One piece: Digger")
        }

        enter(tab, "Weight to lift", "{tonnes * 1000}")
        entered[current] = tonnes * 1000
      }
      :reload => tab.reload()
    }

    expect tab.value("Weight to lift").to_int() == entered.get(current)
  }
}

test "Start over resets only the open exercise, and can be undone" {
  tab = open_tab("/")
  enter(tab, "Weight to lift", "5000")
  tab.click("Deep laden")
  expect tab.is_disabled("Start over")
  enter(tab, "Weight to lift", "6000")
  tab.click("Start over")
  expect tab.value("Weight to lift") == "8000"
  tab.click("Undo")
  expect tab.value("Weight to lift") == "6000"
  tab.click("Start over")
  tab.click("Island call")
  expect tab.value("Weight to lift") == "5000"
}

test "Undo goes back to the last exercise, and brings back a lot that was removed" {
  tab = open_tab("/")
  expect tab.is_disabled("Undo")
  tab.click(role(:tab, "Cargo"))
  tab.click("Remove Timber")
  tab.click("Top heavy")
  tab.click("Top heavy")
  tab.click("Undo")
  expect figures(tab)[0] == "777,680 kg" and tab.texts(css(".task b")) == ["Island call."]
  tab.click("Undo")
  expect figures(tab)[0] == "817,680 kg" and tab.is_disabled("Undo")
}

test "a drag is undone in one step, but two sliders' drags are two" {
  tab = open_tab("/")
  for fill in ["40", "50", "60"] { tab.type("Fill of Port ballast", fill) }
  for fill in ["30", "20"] { tab.type("Fill of Starboard ballast", fill) }
  tab.click("Undo")
  expect (tab.value("Fill of Port ballast"), tab.value("Fill of Starboard ballast")) == ("60", "35")
  tab.click("Undo")
  expect tab.value("Fill of Port ballast") == "35" and tab.is_disabled("Undo")
}

test "two uses of one slider are one step, unless something else was changed between them" {
  tab = open_tab("/")
  is_parted = each(false, true)
  tab.type("Fill of Port ballast", "60")
  tab.click("Landed")
  settle()
  if is_parted { enter(tab, "Weight to lift", "5,000") }
  tab.type("Fill of Port ballast", "8")
  tab.click("Undo")
  if is_parted {
    expect gauges(tab)[1] == "60% · 28,782 kg" and tab.value("Weight to lift") == "5000"
  } else {
    expect gauges(tab)[1] == "35% · 16,790 kg" and tab.is_disabled("Undo")
  }
}

test "typing a weight to pump is no step, but it ends a slide, and so does Undo" {
  tab = open_tab("/")
  tab.type("Fill of Port ballast", "40")
  tab.type("Weight to pump", "5")
  tab.type("Fill of Port ballast", "50")
  tab.type("Fill of Starboard ballast", "20")
  tab.click("Undo")
  tab.type("Fill of Port ballast", "60")
  for (fill, typed) in [("50", "5"), ("40", "5"), ("35", "")] {
    tab.click("Undo")
    expect (tab.value("Fill of Port ballast"), tab.value("Weight to pump")) == (fill, typed)
  }

  expect tab.is_disabled("Undo")
}

test "Undo keeps the latest two hundred steps" {
  set_time_limit(3m)
  tab = open_tab("/")
  for kg in 1..=201 { enter(tab, "Weight to lift", "{kg}") }
  for _ in 0..199 { tab.click("Undo") }
  expect tab.value("Weight to lift") == "2" and not tab.is_disabled("Undo")
  tab.click("Undo")
  expect tab.value("Weight to lift") == "1" and tab.is_disabled("Undo")
}

test "two tabs share one ship, and neither can undo the other's work" {
  (first, second) = (open_tab("/"), open_tab("/"))
  enter(first, "Weight to lift", "5000")
  second.type("Fill of Drinking water", "100")
  expect second.value("Weight to lift") == "5000" and figures(first)[0] == "845,580 kg"
  expect first.is_disabled("Undo") and not second.is_disabled("Undo")
}

test "Undo brings back a One piece mark, and a reload keeps it or its absence" {
  tab = open_tab("/")
  tab.click("Counterweight")
  tab.click(role(:tab, "Cargo"))
  tab.click("One piece: Digger")
  expect not tab.is_checked("One piece: Digger")
  is_undone = each(true, false)
  if is_undone { tab.click("Undo") }
  expect tab.is_checked("One piece: Digger") == is_undone
  tab.reload()
  tab.click(role(:tab, "Cargo"))
  expect tab.is_checked("One piece: Digger") == is_undone
}

// Counterweight, with 9,000 kg on the hook and the port tank at 40%, from before lots had marks.
const unmarked_work = `{"exercise":"counterweight","plan":{"job":{"ship":{"hull":{"length":42.00,"beam":9.00,"depth":4.20,"kg":310000,"centre":3.30},"crane":{"reach":4.00,"height":6.50,"rating":30000},"lots":[{"name":"Cement","kg":180000,"height":1.90,"offset":1.60},{"name":"Rice","kg":180000,"height":1.90,"offset":-1.60},{"name":"Digger","kg":22000,"height":4.65,"offset":1.60},{"name":"Roofing","kg":22000,"height":4.65,"offset":-1.60}],"tanks":[{"name":"Drinking water","liquid":"fresh_water","fill":55,"length":10.00,"width":6.20,"height":1.00,"floor":0.00,"offset":0.00,"bays":1},{"name":"Port ballast","liquid":"sea_water","fill":40,"length":12.00,"width":1.30,"height":3.00,"floor":0.00,"offset":-3.85,"bays":1},{"name":"Starboard ballast","liquid":"sea_water","fill":35,"length":12.00,"width":1.30,"height":3.00,"floor":0.00,"offset":3.85,"bays":1}]},"chosen":2},"limits":{"heel":5.0,"freeboard":0.30,"gm":0.15},"asked_kg":9000},"set_aside":[]}`

test "work that was saved without marks opens as it was, and is unmarked until Start over" {
  tab = open_tab("/")
  tab.store(:local, "work", unmarked_work)
  tab.reload()
  expect tab.value("Weight to lift") == "9000" and figures(tab)[0] == "784,078 kg"
  tab.click(role(:tab, "Cargo"))
  expect not tab.is_checked("One piece: Digger")
  tab.click("Start over")
  expect tab.is_checked("One piece: Digger")
}

test "work from before the pump opens with 15,000 kg per boat, no order and no tanks chosen" {
  tab = open_tab("/")
  tab.store(:local, "work", unmarked_work.replace("counterweight", "island_call"))
  tab.reload()
  expect suggestion(tab)[0] == "16,236 kg" and gauges(tab)[1] == "40% · 19,188 kg"
  expect ["Load per boat", "Pump from", "Pump to"].map(field => tab.value(field))
    == ["15000", "", ""]
  expect tab.is_visible("There's nothing to go ashore.")
}

// Island call, with 16,000 kg per boat and the port tank at 37%, from before lots had packs. The
// figures below are what that page showed for it.
const unpacked_work = `{"exercise":"island_call","plan":{"job":{"ship":{"hull":{"length":42.00,"beam":9.00,"depth":4.20,"kg":310000,"centre":3.30},"crane":{"reach":4.00,"height":6.50,"rating":30000},"lots":[{"name":"Cement","kg":180000,"height":1.90,"offset":1.60,"is_one_piece":false,"ordered_kg":100000},{"name":"Rice","kg":180000,"height":1.90,"offset":-1.60,"is_one_piece":false,"ordered_kg":60000},{"name":"Timber","kg":40000,"height":4.70,"offset":2.90,"is_one_piece":false,"ordered_kg":0},{"name":"Roofing","kg":40000,"height":4.70,"offset":-2.90,"is_one_piece":false,"ordered_kg":0}],"tanks":[{"name":"Drinking water","liquid":"fresh_water","fill":55,"length":10.00,"width":6.20,"height":1.00,"floor":0.00,"offset":0.00,"bays":1},{"name":"Port ballast","liquid":"sea_water","fill":37,"length":12.00,"width":1.30,"height":3.00,"floor":0.00,"offset":-3.85,"bays":1},{"name":"Starboard ballast","liquid":"sea_water","fill":35,"length":12.00,"width":1.30,"height":3.00,"floor":0.00,"offset":3.85,"bays":1}]},"chosen":0},"limits":{"heel":5.0,"freeboard":0.30,"gm":0.15},"asked_kg":10000,"boat_kg":16000,"pump":{"from":2,"to":1},"typed_for_pump":""},"set_aside":[]}`

test "work from before packs opens loose, with the suggestion and the plan that it had" {
  tab = open_tab("/")
  tab.store(:local, "work", unpacked_work)
  tab.reload()
  expect suggestion(tab) == ["13,882 kg", "With any more, {too_far}"]
  expect totals(tab) == ["11", "160,000 kg", "3,840 kg"]
  lots = ["Cement", "Cement", "Cement", "Rice", "Cement", "Rice", "Cement", "Rice", "Cement"]
  expect loads(tab)
    == List.filled_by(9, i => "Lift {i + 1}: 16,000 kg of {lots[i]}")
      + ["Lift 10: 12,000 kg of Rice", "Lift 11: 4,000 kg of Cement"]
  tab.click(role(:tab, "Cargo"))
  expect tab.value("Weight per pack of Cement") == "1"
}

test "saved work that breaks a rule gives way to the first exercise" {
  tab = open_tab("/")
  tab.click("Deep laden")
  text = tab.stored(:local, "work") else panic("it was saved")
  (good, bad) = each(
    (`"chosen":0`, `"chosen":9`),
    (`"fill":55`, `"fill":155`),
    (`"from":2`, `"from":3`),
    (`"pack_kg":1`, `"pack_kg":0`),
  )
  tab.store(:local, "work", text.replace(good, bad))
  tab.reload()
  expect figures(tab)[0] == "817,680 kg"
}
