import test_tabs { css, open_tab, wait }
import ./screen {
  angle_drawn, angle_shown, figures, land_the_load, numbers_in, open_settled, settle, verdict,
}

with test_tabs

test "each step has its own angle, weight and GM" {
  (step, angle, total, gm, drawn) = each(
    ("Stowed", "0.0° upright", "817,680 kg", "1.42 m", 0.0),
    ("Hoisted", "0.0° upright", "817,680 kg", "1.32 m", 0.0),
    ("Lowered", "3.7° to starboard", "817,680 kg", "1.32 m", 3.65),
    ("Landed", "0.8° to port", "807,680 kg", "1.44 m", -0.79),
  )
  tab = open_tab("/")
  tab.click(step)
  settle()
  expect angle_shown(tab) == [angle] and angle_drawn(tab) == drawn
  expect (figures(tab)[0], figures(tab)[2]) == (total, gm)
  expect tab.texts(css(`.steps [aria-pressed="true"]`)) == [step]
}

test "halfway through the swing she has half the lean" {
  tab = open_tab("/")
  tab.type("Stage of the lift", "150")
  expect angle_shown(tab) == ["1.8° to starboard"]
}

test "the total weight holds through every frame until the boat has the load" {
  tab = open_tab("/")
  tab.set_frame_rate(10)
  tab.click("Play the lift")
  always(
    () => (figures(tab)[0] == "817,680 kg") == (tab.value("Stage of the lift") != "400"),
    () => settle(),
  )
  expect tab.value("Stage of the lift") == "400" and tab.is_visible("Play the lift")
}

test "playing, stepping and dragging leave the saved ship and its figures as they were" {
  tab = open_tab("/")
  tab.set_frame_rate(4)
  tab.click("Slack tanks")
  (work, before) = (tab.stored(:local, "work"), tab.texts(css("dd, .ledger td, output")))
  expect work is not none
  always(
    () => tab.stored(:local, "work") == work,
    () => {
      for button in ["Play the lift", "Stowed", "Landed", "Hoisted", "Landed, in the table"] {
        tab.click(button)
        settle()
      }

      for progress in ["0", "399", "400", "200"] { tab.type("Stage of the lift", progress) }
    },
  )
  expect tab.texts(css("dd, .ledger td, output")) == before
}

test "a paused lift stays put, and then goes on from there" {
  tab = open_tab("/")
  tab.click("Play the lift")
  wait(3s)
  tab.click("Pause")
  paused = tab.value("Stage of the lift").to_int() else panic("the slider has a number")
  wait(3s)
  expect 140 < paused <= 150 and tab.value("Stage of the lift") == "{paused}"
  tab.click("Play the lift")
  wait(5500ms)
  expect tab.value("Stage of the lift") == "400"
}

test "a lift that's paused just as the load is hoisted goes on from there too" {
  tab = open_tab("/")
  tab.click("Play the lift")
  wait(2010ms)
  tab.click("Pause")
  expect tab.value("Stage of the lift") == "100"
  tab.click("Play the lift")
  wait(2010ms)
  expect tab.value("Stage of the lift") == "200"
}

test "wherever a lift is paused it goes on from there, and a finished one starts again" {
  set_time_limit(2m)
  tab = open_tab("/")
  tab.set_frame_rate(10)

  // It's played for a frame or two at a time.
  var stops = List<Int>()
  while not stops.has(400) {
    tab.click("Play the lift")
    wait(200ms)
    if tab.is_visible("Pause") { tab.click("Pause") }
    stop = tab.value("Stage of the lift").to_int() else panic("the slider has a number")
    expect stop > (stops.last() else 0)
    stops.push(stop)
  }

  expect [100, 200, 300].all(step => stops.has(step))
  tab.click("Play the lift")
  expect tab.value("Stage of the lift") == "0"
}

test "Play starts from the stow once a step has been chosen by hand" {
  tab = open_tab("/")
  tab.set_frame_rate(10)
  tab.click("Play the lift")
  wait(1s)
  tab.click("Pause")
  tab.click(each("Hoisted", "Hoisted, in the table"))
  settle()
  tab.click("Play the lift")
  expect tab.value("Stage of the lift") == "0"
}

test "whatever moves the crane by hand stops a lift that's playing" {
  tab = open_tab("/")
  tab.click("Play the lift")
  wait(1s)
  match each("slider", "Swung out", "Lift it", "Deep laden") {
    "slider" => tab.type("Stage of the lift", "200")
    button => tab.click(button)
  }

  settle()
  expect tab.value("Stage of the lift") == "200" and tab.is_visible("Play the lift")
}

test "the top heavy ship is stable until the load leaves the deck" {
  tab = open_tab("/")
  tab.click("Top heavy")
  tab.type("Stage of the lift", "0")
  expect angle_shown(tab) == ["0.0° upright"]
  tab.type("Stage of the lift", "1")
  expect angle_shown(tab) == [] and verdict(tab) == ["Unstable"]
}

test "the load comes down in the boat, and stays there as the ship rolls back" {
  tab = open_settled()
  tab.click("Landed")
  settle()
  load = numbers_in(tab, ".load g", "transform")
  expect load[0] == 9.03 and 0.0 < load[1] < 1.0
  expect numbers_in(tab, ".boat", "transform")[0].is_near(9.03, 0.001)

  // The empty hook hangs plumb from wherever the tip has gone.
  wire = numbers_in(tab, ".wire", "points")
  expect wire[0] == wire[2] and wire[0] < 8.5
}

test "sending the boat ashore takes off one load, however often it's pressed" {
  tab = open_tab("/")
  expect not tab.is_visible("Send the boat ashore")
  land_the_load(tab)
  tab.double_click("Send the boat ashore")
  expect figures(tab)[0] == "807,680 kg" and tab.value("Stage of the lift") == "0"
  expect angle_shown(tab) == ["0.8° to port"]
}
