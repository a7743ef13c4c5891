import ./exercises { Exercise }
import ./samples { coaster, limits, loose_limits, tank, tanker }
import ./ship { Offset }

test "a row may pump each multiple of the step, or as much as will go, either way" {
  // The smaller tank holds 20,050 kg, so the step is 201 kg. It has 500 kg in it.
  small = Tank { ..tank, width: 4.01 }.holding(500)
  ship = Ship { ..coaster, tanks: [tank.holding(402), small, Tank { ..tank, liquid: :diesel }] }
  expect transfers(ship, Pump { from: 0, to: 1 }).map(transfer => (transfer.from, transfer.kg))
    == [(0, 201), (1, 201), (0, 402), (1, 402), (1, 500)]
  for pump in [Pump { from: 0 }, Pump { from: 0, to: 0 }, Pump { from: 0, to: 2 }] {
    expect transfers(ship, pump) == []
  }
}

test "pumping may take her past your angle, but not past 20° or your freeboard" {
  var ship = Exercise.island_call.situation().job.ship
  to_port = Transfer { from: 2, to: 1, kg: 16_790 }
  expect is_safe_to_pump(ship, limits, to_port)

  // She ends at 6.3°, with 1.589 m of freeboard.
  expect is_safe_to_pump(ship, Limits { ..limits, freeboard: 1.58 }, to_port)
  expect not is_safe_to_pump(ship, Limits { ..limits, freeboard: 1.59 }, to_port)

  // With this list, she ends at 19.9° or 20.1°.
  ship.lots[1].offset = -3.5
  expect is_safe_to_pump(ship, limits, to_port)
  ship.lots[1].offset = -3.55
  expect not is_safe_to_pump(ship, limits, to_port)

  // Nor may it start there.
  expect not is_safe_to_pump(pumped(ship, to_port), limits, Transfer { from: 1, to: 2, kg: 16_790 })
}

test "tanks that are full and empty at both ends still count as slack" {
  ship = Ship { ..coaster, tanks: [Tank { ..tank, fill: 100 }, Tank { ..tank, fill: 0 }] }
  all_of_it = Transfer { from: 0, to: 1, kg: 40_000 }

  // Her GM is 2.449 m at both ends, less 0.508 m for the two free surfaces.
  expect is_safe_to_pump(ship, Limits { ..limits, gm: 1.94 }, all_of_it)
  expect not is_safe_to_pump(ship, Limits { ..limits, gm: 1.95 }, all_of_it)
}

// She has more free surface than waterplane. Pumping from a low tank at `offset` to a high one on
// the centreline brings her upright, but takes away her righting lever on the way.
fn weakening(offset: Offset) -> Ship {
  low = Tank { ..tank, length: 40, width: 2.5, fill: 100, offset }
  Ship { ..tanker, tanks: [low, Tank { ..low, fill: 0, floor: 11, offset: 0 }] + tanker.tanks }
}

const upward = Transfer { from: 0, to: 1, kg: 100_000 }
const least_limits = Limits { ..loose_limits, gm: 0.01 }

test "a pumping is refused if she'd run out of lever halfway, though both its ends are good" {
  ship = weakening(2.8)
  expect is_fit(ship, least_limits, upward) and is_fit(pumped(ship, upward), least_limits, upward)
  halfway = partway(ship, upward, 50_000)
  expect breach(ship.hull, stowed_loading(halfway), least_limits) == some(:lever)
  expect not is_safe_to_pump(ship, least_limits, upward)
}

test "splitting the range gives the same verdict as trying every kilogram" {
  set_time_limit(2m)
  (offset, is_safe): (Offset, Bool) = each((2.35, true), (2.36, false))
  ship = weakening(offset)
  var wet = 0
  for kg in 1..upward.kg {
    if not is_deck_dry(ship.hull, stowed_loading(partway(ship, upward, kg))) { wet += 1 }
  }

  expect (wet == 0) == is_safe and is_safe_to_pump(ship, least_limits, upward) == is_safe
}
