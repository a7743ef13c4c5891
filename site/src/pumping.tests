import random
import test_tabs { BrowserTab, css, open_tab }
import ./screen { angle_shown, enter, figures, gauges, suggestion, totals }

with test_tabs

fn run_pump(tab: BrowserTab, from: Str, to: Str, kg: Str) {
  tab.type("Pump from", from)
  tab.type("Pump to", to)
  tab.type("Weight to pump", kg)
  tab.click("Pump")
}

fn was_refused(tab: BrowserTab, why: Str) -> Bool { tab.is_visible("{why} Nothing was pumped.") }

fn choices(tab: BrowserTab) -> (Text, Text) { (tab.value("Pump from"), tab.value("Pump to")) }

const untouched: List<Text> = ["55% · 34,100 kg", "35% · 16,790 kg", "35% · 16,790 kg"]

test "ballast is pumped to port, and one Undo takes it back whatever was refused since" {
  tab = open_tab("/")
  run_pump(tab, "Starboard ballast", "Port ballast", "5,000")
  pumped_across = gauges(tab)
  expect pumped_across[1..] == ["45% · 21,790 kg", "25% · 11,790 kg"]
  tab.type("Stage of the lift", "0")
  expect angle_shown(tab) == ["1.9° to port"] and figures(tab)[0] == "817,680 kg"
  expect suggestion(tab)[0] == "18,391 kg"

  run_pump(tab, "Starboard ballast", "Port ballast", "11791")
  expect was_refused(tab, "Starboard ballast holds only 11,790 kg.")
  run_pump(tab, "Starboard ballast", "Drinking water", "100")
  expect was_refused(tab, "Those tanks hold different liquids.") and gauges(tab) == pumped_across

  tab.click("Undo")
  expect gauges(tab) == untouched and suggestion(tab)[0] == "13,390 kg"
  expect choices(tab) == ("2", "1") and tab.is_disabled("Undo")
}

test "tanks are slack until the last kilogram has gone across, and a reload keeps them" {
  tab = open_tab("/")
  tab.click("Slack tanks")
  tab.click("Edit Coconut oil")
  tab.type("Liquid in Coconut oil", "Fresh water")
  run_pump(tab, "Coconut oil", "Drinking water", "30799")
  tab.reload()
  expect gauges(tab) == ["99% · 61,599 kg", "1% · 1 kg"] and figures(tab)[0] == "731,600 kg"
  expect suggestion(tab)[0] == "4,642 kg" and tab.count(css(".ship .liquid")) == 2
  expect choices(tab) == ("1", "0") and tab.value("Weight to pump") == "30799"

  enter(tab, "Weight to pump", "1")
  tab.reload()
  expect gauges(tab) == ["100% · 61,600 kg", "0% · 0 kg"] and figures(tab)[0] == "731,600 kg"
  expect suggestion(tab)[0] == "13,856 kg" and tab.count(css(".ship .liquid")) == 1
}

test "each refusal is in words, and moves nothing" {
  tab = open_tab("/")
  tab.type("Fill of Port ballast", "90")
  before = gauges(tab)
  (from, kg, why) = each(
    ("No tank", "1", "Choose two tanks."),
    ("Port ballast", "1", "That's the same tank twice."),
    ("Starboard ballast", "4798", "Port ballast has room for only 4,797 kg."),
    ("Starboard ballast", "12.5", "Enter a whole number."),
    ("Starboard ballast", "", "Enter a whole number."),
    ("Starboard ballast", "-5", "Enter 1 or more whole kilograms."),
  )
  run_pump(tab, from, "Port ballast", kg)
  expect was_refused(tab, why) and gauges(tab) == before
}

test "her limits don't stop the pump, and each pumping is a step for Undo" {
  tab = open_tab("/")
  run_pump(tab, "Port ballast", "Starboard ballast", "8395")
  tab.click("Pump")
  expect gauges(tab)[1..] == ["0% · 0 kg", "70% · 33,580 kg"]
    and suggestion(tab)[0] == "No safe lift"
  tab.click("Undo")
  expect gauges(tab)[1..] == ["18% · 8,395 kg", "53% · 25,185 kg"]
}

test "a pumped tank keeps its share when it's lengthened, and its slider sets a whole percent" {
  tab = open_tab("/")
  run_pump(tab, "Starboard ballast", "Port ballast", "5000")
  tab.click("Edit Port ballast")
  enter(tab, "Length of Port ballast", "24")
  expect gauges(tab)[1] == "45% · 43,580 kg" and tab.value("Fill of Port ballast") == "45"
  tab.type("Fill of Port ballast", "50")
  expect gauges(tab)[1..] == ["50% · 47,970 kg", "25% · 11,790 kg"]
}

test "a tank that's removed or let go is unchosen, until Undo" {
  tab = open_tab("/")
  tab.click("Edit Port ballast")
  tab.click("Remove Port ballast")
  expect choices(tab) == ("1", "")
  tab.type("Pump from", "No tank")
  tab.click("Undo")
  expect choices(tab) == ("1", "")
  tab.click("Undo")
  expect choices(tab) == ("2", "1")
}

test "one Undo takes back reversing the pump" {
  tab = open_tab("/")
  tab.type("Pump from", "Port ballast")
  tab.type("Pump to", "Starboard ballast")
  tab.click("Undo")
  expect choices(tab) == ("2", "1") and tab.is_disabled("Undo")
  expect totals(tab)[0] == "11"
}

test "Undo goes past a refused tank to the pumping, but No tank is a step" {
  tab = open_tab("/")
  enter(tab, "Weight to pump", "5000")
  tab.type("Pump to", "Drinking water")
  tab.click("Pump")
  expect was_refused(tab, "Those tanks hold different liquids.")
  left_chosen = each("Port ballast", "Drinking water", "No tank")
  tab.type("Pump to", left_chosen)
  if left_chosen == "No tank" {
    tab.click("Undo")
    expect choices(tab) == ("2", "1") and gauges(tab)[1] == "45% · 21,790 kg"
  }

  tab.click("Undo")
  expect gauges(tab) == untouched and choices(tab) == ("2", "1") and tab.is_disabled("Undo")
}

// Island call's pump and what it can move. Tank 0 has fresh water, and the others sea water.
data Seen { from: Text, to: Text, gauges: List<Text> }

fn seen(tab: BrowserTab) -> Seen {
  (from, to) = choices(tab)
  Seen { from, to, gauges: gauges(tab) }
}

fn Seen.is_refused(self) -> Bool {
  @from != "" and @to != "" and (@from == @to or @from == "0" or @to == "0")
}

// The model keeps each place where the trainee stopped, which is before any refused pairs. Another
// kind of change that's made with one chosen is taken back alone, so Undo then shows that pair.
test "Undo goes back through just the places where the trainee stopped, whatever the pump was set to" {
  set_time_limit(2m)
  var dice = random.new(u32(each(0..40)))
  tab = open_tab("/")
  tanks = ["No tank", "Drinking water", "Port ballast", "Starboard ballast"]
  var stop = seen(tab), steps = List<(Seen, Seen)>()
  for turn in 0..24 {
    before = seen(tab)
    match dice.below(10) {
      0..=5 => {
        tab.type(["Pump from", "Pump to"][dice.below(2)], tanks[dice.below(4)])
        now = seen(tab)
        if not now.is_refused() and now != stop {
          steps.push((stop, stop))
          stop = now
        }
      }
      6 | 7 => {
        // It's pumped or refused, or a tank's slider is moved.
        tab.type("Weight to pump", "{100 + turn}")
        if dice.below(3) > 0 {
          tab.click("Pump")
        } else {
          tab.type("Fill of Drinking water", "{turn}")
        }

        if seen(tab) != before {
          steps.push((before, stop))
          stop = seen(tab)
        }
      }
      else => if steps.pop() is some((shown, earlier_stop)) {
        tab.click("Undo")
        expect seen(tab) == shown
        stop = earlier_stop
      }
    }

    expect tab.is_disabled("Undo") == steps.is_empty()
  }

  for (shown, _) in steps.reversed() {
    tab.click("Undo")
    expect seen(tab) == shown
  }

  expect tab.is_disabled("Undo")
}

test "a pair from before another tab's change isn't brought back" {
  tab = open_tab("/")
  tab.type("Pump to", "Drinking water")
  open_tab("/").type("Pump from", "No tank")
  tab.type("Pump to", "Port ballast")
  tab.click("Undo")
  expect choices(tab) == ("", "0") and tab.is_disabled("Undo")
}
